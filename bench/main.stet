// Times each kind of call on everyday values, on the most extreme ones, and on very long text.
import quantity { Quantity, Setting }
import extra/timing

const sizes: List<Text> = [
  "1.5 GiB", "4096 B", "512MiB", "0.75 TB", "123456789 B", "10 MB", "2.25GB",
]

const rates: List<Text> = ["100 Mbit/s", "7 MB/s", "1.5 GiB/min", "250 kB/s", "10Gbps", "1 TB/d"]

const weeks: List<Text> = ["2w", "1.5 w", "70 GB/w", "168/w"]

fn parsed(texts: [Text]) -> timing.Inputs<Quantity> {
  timing.inputs(texts.map(text => quantity.parse(text)))
}

fn main() {
  extremes: List<Text> = [
    "1e-126 B/s",
    "{i128.max_value()}e127 B/s",
    "1/{3.pow(39)}{"0".repeat(120)} B/s",
  ]
  megabyte = "1.{"0".repeat(1_000_000)} s"
  (file, hour) = (quantity.parse("1.5 GiB"), quantity.parse("1 h"))
  memory = Setting("memory", :size, least: "0 B", most: "1 TiB", step: "4 KiB", rounding: :ceiling)

  report = timing.run((edit bench) => {
    bench.time("parse a size", timing.inputs(sizes), text => quantity.parse(text))
    bench.time("parse a rate", timing.inputs(rates), text => quantity.parse(text))
    bench.time("parse weeks", timing.inputs(weeks), text => quantity.parse(text))
    bench.time("to_bytes", parsed(sizes), size => size.to_bytes())
    bench.time("add", parsed(sizes), size => size.add(file))
    bench.time("compare", parsed(sizes), size => size.compare(file))
    bench.time("mul", parsed(rates), rate => rate.mul(hour))
    bench.time("div_round", parsed(rates), rate => file.div_round(rate, :ceiling))
    bench.time("print a size", parsed(sizes), size => size.text())
    bench.time("print a rate", parsed(rates), rate => rate.text())
    bench.time("read a setting", timing.inputs(sizes), text => memory.read(text))
    bench.time("parse an extreme", timing.inputs(extremes), text => quantity.parse(text))
    bench.time("print an extreme", parsed(extremes), rate => rate.text())
    bench.time("parse a megabyte", timing.inputs([megabyte]), text => quantity.parse(text))
  })

  Console.print(report.text())
}
