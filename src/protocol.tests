expect parse("WAIT chair 1439") == :publish("chair", :wait(1439, none))
expect parse("  LAST  chair 00:00 top ") == :publish("chair", :last(0, "top"))
expect parse("WAIT chair {each("-1", "1440", "5m", "99999999999999999999")}") fails :bad_minutes
expect parse("LAST chair 4:30") fails :bad_time
expect parse(each("CLOSE", "CLOSE a b", "WAIT a", "LAST a 12:00 b c")) fails :bad_arguments
expect parse("CLOSE a\u{1b}[2J") fails :bad_name
expect parse(each("", "close a", "GET / HTTP/1.1")) fails :unknown_command
expect parse([0xff]) fails :unknown_command
expect parse("WHATIF CLOSE chair") == :what_if("chair", :close)
expect parse(each("WHATIF", "WHATIF PING", "WHATIF WHATIF CLOSE a")) fails :bad_arguments
expect parse("GO reds") == :go("reds")
expect parse(each("GO", "GO reds now")) fails :bad_arguments
expect parse("GO {"x".repeat(65)}") fails :bad_name
expect parse("WHO chair") == :who("chair")
expect parse("WHO {"x".repeat(65)}") fails :bad_name
