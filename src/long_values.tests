import ./line_numbers { no_margin }
import ./screen { Extent }

fn wrapped(text: Str, skipped: Size, rows: Extent, columns: Extent) -> Text? {
  (try wrap(text, Label { number: 1, skipped }, Dimensions { rows, columns }, no_margin)).join("|")
}

expect wrapped("ab日本語cd", 0, 9, 5) == "ab日|本語c|d"
expect wrapped("abcdefghijklmnopqrstuvwxyz", 0, 1, 20) == "abcdefgh [cut @1+8]"
expect wrapped("abcdefghijklmnopqrstuvwxyz", 8, 1, 20) == "ijklmnopqrstuvwxyz"
expect wrapped("abc", 3, 1, 20) is none
expect wrapped("日", 0, 9, 1) fails TooNarrow { .. }
