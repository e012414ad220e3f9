12 submissions, with 10 read more than once.

Question      Measure  Compared      Alpha  Result
confidential  nominal         9  undefined  not passed
topics        MASI           10      0.599  weak
support       ordinal        10      0.826  passed
submitter     nominal        10      0.870  passed
2 of 4 questions passed, with an alpha of at least 0.800.

confidential: alpha is undefined, as all of the labels compared are the same.

topics: alpha is exactly 501/836.

support: alpha is exactly 2083/2520.

submitter: alpha is exactly 27/31.
