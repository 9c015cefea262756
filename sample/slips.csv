slip,date,type,from,to,kind,count
P1,2026-03-02,purchase,,Roos,trolley,20
P1,2026-03-02,purchase,,Roos,bucket,300
H1,2026-03-02,handover,Roos,Snel,trolley,10
H1,2026-03-02,handover,Roos,Snel,bucket,200
H2,2026-03-03,handover,Snel,Bloem,trolley,8
H3,2026-03-05,handover,Roos,Snel,trolley,5
H4,2026-03-06,handover,Bloem,Roos,trolley,6
L1,2026-03-06,loss,Snel,,bucket,15
