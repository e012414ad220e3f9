submission,analyst,support
S1,Ann,oppose
S1,Bob,oppose
S2,Ann,support
S2,Cy,support
S3,Bob,neutral
S3,Cy,neutral
S4,Ann,strongly oppose
S4,Bob,oppose
S5,Ann,oppose
S5,Finn,neutral
S6,Bob,neutral
S6,Finn,support
S7,Cy,oppose
S7,F. Walsh,support
S8,Cy,strongly support
S8,F. Walsh,strongly support
S9,Di,support
S9,Ed,support
S10,Gus,neutral
S11,Gus,oppose
