
2734181500 8494 16 2 4193
