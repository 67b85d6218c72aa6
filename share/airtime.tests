expect clock(0) == "0:00" and clock(65) == "1:05" and clock(3_600) == "60:00"

expect seconds_for(0, 150) == 0
expect seconds_for(5, 150) == 2
expect seconds_for(6, 150) == 3
expect seconds_for(1, 300) == 1

expect word_count("") == 0
expect word_count("  Long life,\n and  prosperity! ") == 4
expect word_count("Tunde,Bisi/Kemi") == 3
expect word_count("mother-in-law") == 3
expect word_count("God's grace — always…") == 3
expect word_count("Ẹ kú ọjọ́\u{a0}ìbí") == 4
