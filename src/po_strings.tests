expect quoted("") == `""`
expect quoted("\u{7}\u{8}\u{C}\n\r\t\u{B}\"\\") == `"\a\b\f\n\r\t\v\"\\"`
expect quoted("„ö” '#\u{1B}\u{2028}") == "\"„ö” '#\u{1B}\u{2028}\""
