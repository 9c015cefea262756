// The books that scenes begin with, as this version's commands make them.
import ../main { with_no_book }
import ./clerk { printed, write_priced_slips, write_slips }

// Runs a scene on a book that has parties and kinds, and no slips.
pub fn with_book(scene: fn()) {
  with_no_book(() => {
    for command in [
      "init",
      "party grower Roos",
      "party hauler Snel",
      "party buyer Bloem 'De Vaas'",
      "kind trolley --free-days 3 --rent 0.75",
      "kind bucket --free-days 5 --rent 0.02",
    ] {
      _ = printed(command)
    }

    scene()
  })
}

// Runs a scene on a book in which trolleys have gone round from Roos to Snel to Bloem to Roos.
// 2 March is a Monday.
pub fn with_slips(scene: fn()) {
  with_book(() => {
    write_slips("""
      P1,2026-03-02,purchase,,Roos,trolley,20
      P1,2026-03-02,purchase,,Roos,bucket,300
      H1,2026-03-02,handover,Roos,Snel,trolley,10
      H1,2026-03-02,handover,Roos,Snel,bucket,200
      H2,2026-03-03,handover,Snel,Bloem,trolley,8
      H3,2026-03-05,handover,Roos,Snel,trolley,5
      H4,2026-03-06,handover,Bloem,Roos,trolley,6
      L1,2026-03-06,loss,Snel,,bucket,15
      """)
    expect printed("load slips.csv") == "Loaded 6 new slips."
    scene()
  })
}

pub const the_circle = "6 trolley: Bloem owes Snel owes Roos owes Bloem"
pub const nothing_to_cancel = "There are no circles among the parties who have agreed."

pub fn cancel_the_circle() {
  _ = printed("agree Roos Snel Bloem")
  expect printed("cancel").ends_with(the_circle)
}

// Runs a scene on a book in which Bloem has lost four trolleys, and three parties have bought some
// out. 3 March 2025 is a Monday.
pub fn with_buyouts(scene: fn()) {
  with_book(() => {
    _ = printed("party buyer Tulp")
    write_slips("""
      1,2025-03-03,purchase,,Roos,bucket,100
      1,2025-03-03,purchase,,Roos,trolley,20
      2,2025-03-03,handover,Roos,Snel,trolley,8
      3,2025-03-03,handover,Roos,Bloem,trolley,1
      4,2025-03-04,handover,Snel,Bloem,trolley,5
      5,2025-03-05,handover,Roos,Snel,trolley,4
      6,2025-03-06,loss,Bloem,,trolley,4
      """)
    _ = printed("load slips.csv")
    write_priced_slips("""
      B1;2025-03-07;buyout;Bloem;Snel;trolley;2;85,00
      B2;2025-03-08;buyout;Tulp;Roos;bucket;10;1,5
      B2;2025-03-08;buyout;Tulp;Roos;trolley;1;90
      7;2025-03-08;handover;Roos;Tulp;bucket;10;n.v.t.
      7;2025-03-08;handover;Roos;Tulp;trolley;1;
      B3;2025-03-07;buyout;Snel;Roos;trolley;1;80.00
      """)
    expect printed("load slips.csv") == "Loaded 4 new slips."
    scene()
  })
}
