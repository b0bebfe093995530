// solar-sizing --catalog FILE
import cli
import io
import system
import ./catalog { Catalog }

// Lists the solar water heaters that can be made from a catalog.
data Options {
  catalog: cli.File,  // the panels and tanks on sale (JSON)
}

Options is cli.Cli { catalog as "--catalog FILE" }

data BadInput { message: Text }

fn load<T: Owned, E: Shown>(file: cli.File, parse: fn(Str) -> T fails E) -> T {
  text = io.read_text(file.path()) catch e { fail BadInput { message: e.unquoted() } }
  parse(text) catch e { fail BadInput { message: "{file.text()}: {e}" } }
}

fn main() -> u8 {
  options = cli.read<Options>("solar-sizing") catch e { return cli.report(e) }
  on_sale = load(options.catalog, Catalog.parse) catch e {
    return io.report(2, "solar-sizing: {system.unquoted_line(e.message)}")
  }

  for each in on_sale.systems() {
    Console.print("{each.name()}: {each.price()} EUR, {each.full_weight()} kg")
  }

  0
}
