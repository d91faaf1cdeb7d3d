import ./helpers { drawn }

expect of(drawn("a\n\n  b\n")) == ["a", "", "  b"]
