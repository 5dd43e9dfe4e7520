// Prints the benchmarks' tables.

pub fn print_row(name: Str, cells: [Text]) {
  Console.print(name.pad_end(18) + cells.map(cell => cell.pad_start(12)).join(""))
}
