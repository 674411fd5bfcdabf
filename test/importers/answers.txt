shared:
  2 careers, and places changed on [1, 2, 4, 9]
  on day 8, Ann+Bo led [(1, "Ann", 5), (1, "Bo", 5)]
  lead changes [(1, "Bo", ""), (4, "Ann", ""), (9, "", "Bo")]
  spells on top [("Bo", (1, 8, true)), ("Ann", (4, 16, true))], and Ann led longest
  closes [], and day 4 is in round 0
  Bo finished 0 first and 0 second
  most rounds on top [], and longest runs []
  Ann won from day 9
  Ann came back from 3, over days (2, 4)
  Ann's best rank was 1, with (16, 2) days first and second
  on day 5, Ann had rank 1 and score 5
shared, by rounds and with a measure:
  2 careers, and places changed on [3, 7, 14]
  on day 8, Ann+Bo led [(1, "Ann", 5), (1, "Bo", 5)]
  lead changes [(3, "Bo", ""), (7, "Ann", ""), (14, "", "Bo")]
  spells on top [("Bo", (3, 11, true)), ("Ann", (7, 7, true))], and Bo led longest
  closes [3, 7, 14], and day 4 is in round 2
  Bo finished 2 first and 1 second
  most rounds on top [Ann+Bo], and longest runs [("Bo", 1, 2), ("Ann", 2, 3)]
  Ann won from day 14
  Ann came back from 1, over days (3, 7)
  Ann's best rank was 1, with (7, 4) days first and second
  on day 5, Ann had rank 2 and score 2
earliest_wins:
  2 careers, and places changed on [1, 2, 9]
  on day 8, Bo led [(1, "Bo", 5), (2, "Ann", 5)]
  lead changes [(1, "Bo", ""), (9, "Ann", "Bo")]
  spells on top [("Bo", (1, 8, true)), ("Ann", (9, 11, false))], and Ann led longest
  closes [], and day 4 is in round 0
  Bo finished 0 first and 0 second
  most rounds on top [], and longest runs []
  Ann won from day 9
  Ann came back from 3, over days (2, 9)
  Ann's best rank was 1, with (11, 7) days first and second
  on day 5, Ann had rank 2 and score 5
earliest_wins, by rounds and with a measure:
  2 careers, and places changed on [3, 14]
  on day 8, Bo led [(1, "Bo", 5), (2, "Ann", 5)]
  lead changes [(3, "Bo", ""), (14, "Ann", "Bo")]
  spells on top [("Bo", (3, 11, true)), ("Ann", (14, 0, false))], and Bo led longest
  closes [3, 7, 14], and day 4 is in round 2
  Bo finished 2 first and 1 second
  most rounds on top [Bo], and longest runs [("Bo", 1, 2)]
  Ann won from day 14
  Ann came back from 1, over days (3, 14)
  Ann's best rank was 1, with (0, 11) days first and second
  on day 5, Ann had rank 2 and score 2
Ann at 1970-01-01T00:00:01.000Z: the change comes after the end of the contest
