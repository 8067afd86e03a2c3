// What the map's symbols and tints mean.
part of view

fn legend() -> List<Run> {
  legend_entry("@", scene.mechanic_style, "you")
    + [Symbol.fan, :stopped_fan, :vent, :tank, :open_hatch, :shut_hatch].flat_map(
      symbol => symbol_entry(symbol)
    )
}

// There's only room for this row in the help.
fn rest_of_legend() -> List<Run> {
  symbol_entry(:patched_hole) + [run("  Air: ", dimmed)] + Tint.all.flat_map(tint => {
    legend_entry("  ", Style { background: :numbered(tint.color) }, tint.name)
  })
}

fn symbol_entry(symbol: Symbol) -> List<Run> {
  legend_entry(symbol.glyph, symbol.style(), symbol.name)
}

fn legend_entry(sample: Str, style: Style, name: Str) -> List<Run> {
  [run(sample, style), run(" {name.replace("_", " ")}  ", dimmed)]
}
