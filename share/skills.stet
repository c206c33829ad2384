// The kinds of machine that the shop has.

pub table Kind | label: Str | plural: Str {
  lathe        | "Lathe"    | "Lathes"
  mill         | "Mill"     | "Mills"
}
