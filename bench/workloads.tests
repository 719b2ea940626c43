import lazygraph { Options }

fn answer(workload: Str, size: Int) -> Value {
  var machine = Machine.new(workloads(), Options { max_calls: 100_000, min_headroom_words: 0 })
  run(edit machine, workload, size)
}

test answer {
  "stream", 1000   => :number(3_000_000)
  "primes", 100    => :number(24_133)
  "fibonacci", 15  => :number(610)
  "queens", 6      => :number(4)
  "quicksort", 500 => :number(131_702_694)
  "tree", 500      => :number(1_092_852_872_558)
  "monad", 1000    => :number(500_500)
  "left", 1000     => :number(500_500)
  "right", 1000    => :number(500_500)
  "host", 1000     => :number(461_500)
}
