// Loading a slip file, and correcting what was loaded.
import server/scenarios { run_command, write_file }
import ../samples { one_line }
import ./books { cancel_the_circle, with_book, with_slips }
import ./clerk { book_text, expect_refusal, failed, friday, printed, write_slips }

test "loading a file again changes nothing" with scenarios {
  with_slips(() => {
    before = book_text()
    expect printed("load slips.csv") == "Loaded 0 new slips. Skipped 6 that the book had already."
    expect book_text() == before
  })
}

test "one bad slip keeps the whole file out" with scenarios {
  with_slips(() => {
    for (row, reason) in [
      (
        "H2,2026-03-03,handover,Snel,Bloem,trolley,9",
        "slip H2 differs from the book's: see --replace",
      ),
      ("L2,2062-03-06,loss,Snel,,bucket,1", "slip L2 is dated 2062-03-06, which is after today"),
      ("L2,2026-03-04,loss,Bloem,,trolley,3", "Bloem would end 2026-03-06 with -1 trolley on hand"),
      (
        "L2,2026-03-06,loss,Snel,,vase,1",
        "line 3: no kind is called \"vase\"\ntrolleys: nothing was loaded",
      ),
    ] {
      write_slips("P2,2026-03-06,purchase,,Snel,trolley,1\n{row}")
      expect_refusal("load slips.csv", reason)
    }

    expect run_command("load absent.csv") == failed(2, `"absent.csv": no such file or folder`)
  })
}

test "whatever fails, a file is loaded whole or not at all" with scenarios {
  with_book(() => {
    write_slips("P1,2026-03-02,purchase,,Roos,trolley,2\nL1,2026-03-02,loss,Roos,,trolley,1")
    scenarios.check_all_or_nothing("--today {friday} load slips.csv")
  })
}

test "two clerks can't both hand over the last trolleys" with scenarios {
  with_slips(() => {
    write_slips("A,2026-03-06,handover,Bloem,Snel,trolley,2", "a.csv")
    write_slips("B,2026-03-06,handover,Bloem,Roos,trolley,2", "b.csv")
    scenarios.check_concurrent("--today {friday} load a.csv", "--today {friday} load b.csv")
  })
}

test "ditto marks can't make a slip vanish" with scenarios {
  with_book(() => {
    write_file(
      "ditto.csv",
      """
        slip,date,type,from,to,kind,count,driver,truck,route
        1,2026-03-02,purchase,,Roos,trolley,10,Jan,T1,Noord
        2,2026-03-02,handover,Roos,Snel,trolley,10,",","
        3,2026-03-03,handover,Snel,Roos,trolley,10,Piet,",Zuid
        """,
    )
    expect_refusal("load ditto.csv", "line 3: {one_line}\ntrolleys: nothing was loaded")
  })
}

test "a remark has to be on one line, whatever it says" with scenarios {
  (start, end) = each(
    ("new stock,", "second hand"),
    ("roses, tulips, lilies, asters,", `freesias, irises, peonies, ""cherry"" blossom`),
  )
  with_book(() => {
    rows = "slip,date,type,from,to,kind,count,note\n4,2026-03-02,purchase,,Roos,trolley,10"
    write_file("remark.csv", "{rows},\"{start}\n{end}\"\n")
    expect_refusal("load remark.csv", "line 2: {one_line}\ntrolleys: nothing was loaded")
    write_file("remark.csv", "{rows},\"{start} {end}\"\n")
    expect printed("load remark.csv") == "Loaded 1 new slip."
  })
}

test "a mistyped slip is replaced, and a false one is voided" with scenarios {
  with_slips(() => {
    write_slips("h2,2026-03-04,handover,Snel,Bloem,trolley,7")
    expect printed("load --replace slips.csv") == "Loaded 0 new slips. Replaced 1."
    expect printed("debts").contains("Bloem     Snel    trolley  2026-03-04      7")
    expect printed("journal 2026-03-03") == "Nothing is recorded for 2026-03-03."

    expect_refusal("void H2", "Bloem would end 2026-03-06 with -6 trolley on hand")
    expect_refusal("void H4 H9", "there's no slip H9")
    expect printed("void h2 H4") == "Struck from the book: slip H2, slip H4."
    expect printed("debts --party Bloem") == "Nothing is owed."
  })
}

test "a replaced slip keeps its place before that day's cancellation" with scenarios {
  with_slips(() => {
    cancel_the_circle()
    write_slips("H4,2026-03-06,handover,Bloem,Roos,trolley,7")
    expect printed("load --replace slips.csv") == "Loaded 0 new slips. Replaced 1."
    expect printed("debts").contains("Roos      Bloem   trolley  2026-03-06      1")
  })
}
