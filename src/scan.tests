import ./helpers { at }

const small = Platter { tracks: 100, sectors: 10 }

expect parse_line("99 9", small) == at(99, 9)
expect parse_line("\t007  0 # a retest", small) == at(7, 0)
expect parse_line(each("", "  ", "# 1 2"), small) is none
expect parse_line(each("1", "1 2 3", "-1 2", "1 +2", "1,2", "a b", "1 #2"), small) fails :malformed
expect parse_line(each("100 0", "99999999999999999999999 0"), small) fails :no_such_track
expect parse_line("# track sector\r1 1", small) fails :malformed
expect parse_line("0 10", small) fails :no_such_sector
