submission,analyst,submitter,support,topics,confidential
S01,Aroha,individual,strongly support,rent; eviction,no
S01,Ben,individual,strongly support,rent; notice periods,no
S02,Aroha,business,strongly oppose,rent; bonds,no
S02,Chen,business,oppose,rent; bonds,no
S03,Ben,community group,support,repairs,no
S03,Chen,community group,support,repairs,
S04,Aroha,individual,support,pets,no
S05,Aroha,government,neutral,eviction,no
S05,Ben,government,neutral,notice periods,no
S05,Chen,government,,eviction; notice periods,no
S06,Ben,business,oppose,bonds; pets,no
S06,Chen,individual,support,pets,no
S07,Aroha,individual,strongly support,repairs; rent,no
S07,Chen,individual,support,rent; repairs,no
S08,Ben,individual,oppose,rent,no
S09,Aroha,community group,strongly support,eviction,no
S09,Ben,community group,strongly support,eviction,no
S10,Aroha,business,strongly oppose,notice periods,no
S10,Chen,business,strongly oppose,eviction,no
S11,Ben,individual,support,pets,no
S11,Chen,individual,strongly support,pets,no
S12,Aroha,individual,oppose,bonds,no
S12,Ben,individual,oppose,bonds,no
