import lazygraph { Machine, Options, Value }

fn answer(workload: Str, size: Int) -> Value {
  var machine = Machine.new(workloads(), Options { max_calls: 100_000, min_headroom_words: 0 })
  machine.apply(:global(workload), [:number(size)])
}

test answer {
  "fibonacci", 15 => :number(610)
  "loop", 1000    => :number(500_500)
  "stream", 1000  => :number(3_000_000)
  "primes", 100   => :number(24_133)
  "queens", 6     => :number(4)
  "chain", 1000   => :number(500_500)
  "tree", 10      => :number(2048)
}
