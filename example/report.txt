12 submissions, with 10 read more than once.

Question      Measure  Compared      Alpha  Result
confidential  nominal         9  undefined  not passed
topics        MASI           10      0.599  weak
support       ordinal        10      0.826  passed
submitter     nominal        10      0.870  passed
2 of 4 questions passed, with an alpha of at least 0.800.

confidential: alpha is undefined, as all of the labels compared are the same.

topics: alpha is exactly 501/836.
  Confused pair               Cost  Alpha if merged        Seen in
  eviction / notice periods  0.328  0.921 (would pass)     S01, S05, S10
  bonds / pets               0.071  0.648 (wouldn't pass)  S06

support: alpha is exactly 2083/2520.
  Confused pair                Cost  Alpha if merged     Seen in
  support / strongly support  0.091  0.822 (would pass)  S07, S11
  oppose / support            0.063  not neighbours      S06
  strongly oppose / oppose    0.018  0.805 (would pass)  S02

submitter: alpha is exactly 27/31.
  Confused pair           Cost  Alpha if merged     Seen in
  individual / business  0.129  1.000 (would pass)  S06

Submissions to discuss together, costliest first:
  S06 (cost 0.264)
    submitter: Ben [business], Chen [individual]
    support: Ben [oppose], Chen [support]
    topics: Ben [bonds; pets], Chen [pets]
  S05 (cost 0.125)
    topics: Aroha [eviction], Ben [notice periods], Chen [eviction; notice periods]
  S10 (cost 0.107)
    topics: Aroha [notice periods], Chen [eviction]
  S01 (cost 0.095)
    topics: Aroha [rent; eviction], Ben [rent; notice periods]
  S07 (cost 0.045)
    support: Aroha [strongly support], Chen [support]
  ... and 2 more, which a higher --top shows.
