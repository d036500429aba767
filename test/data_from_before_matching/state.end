
1508365391 9283 16 2 4532
