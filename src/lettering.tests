expect [0, 25, 26, 27, 701, 702].map(piece => letter(piece)) == ["A", "Z", "AA", "AB", "ZZ", "AAA"]
