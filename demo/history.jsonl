{"on":"2026-01-05","type":"researcher","id":"Amara"}
{"on":"2026-01-05","type":"researcher","id":"Bruno"}
{"on":"2026-01-05","type":"specimen","id":"jaw-1","limit_mg":500,"custodians":["National Museum"]}
{"on":"2026-01-05","type":"specimen","id":"molar-7","limit_mg":400,"custodians":["Valley Elders"]}
{"on":"2026-01-05","type":"specimen","id":"femur-3","limit_mg":900,"custodians":["National Museum"]}
{"on":"2026-01-05","type":"write_off","specimen":"molar-7","mg":60}
{"on":"2026-02-01","type":"consent","custodian":"National Museum","researcher":"Amara","specimen":"jaw-1","until":"2027-12-31"}
{"on":"2026-02-10","type":"permit","id":"P1","researcher":"Amara","specimen":"jaw-1","material":"enamel","mg":200,"expires":"2026-05-31","report_due":"2026-11-30"}
{"on":"2026-03-02","type":"cut","permit":"P1","sample":"S1","mg":180}
{"on":"2026-04-20","type":"consumed","sample":"S1","mg":110.5}
{"on":"2026-06-01","type":"returned","sample":"S1","mg":69.5}
{"on":"2026-07-01","type":"consent","custodian":"National Museum","researcher":"Bruno","specimen":"jaw-1","until":"2027-06-30"}
{"on":"2026-07-08","type":"loan","leftover":"S1","sample":"S2","researcher":"Bruno","mg":20,"report_due":"2026-12-15"}
{"on":"2026-09-14","type":"join","specimen":"jaw-1","other":"molar-7"}
{"on":"2026-10-30","type":"results","sample":"S1"}
{"on":"2026-12-01","type":"consent","custodian":"National Museum","researcher":"Amara","specimen":"femur-3","until":"2027-12-31"}
{"on":"2026-12-04","type":"permit","id":"P2","researcher":"Amara","specimen":"femur-3","material":"bone","mg":300,"expires":"2027-03-31","report_due":"2027-09-30"}
