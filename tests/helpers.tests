// What the tests of whole texts share.

import josushi { Counter, Reader }

// A reader with no exceptions and no ordinary words.
pub fn regular_reader(more: [Counter] = []) -> Reader {
  counters: List<Counter> = [
    Counter("円", "えん", :plain),
    Counter("度", "ど", :plain),
    Counter("人", "にん", :plain),
    Counter("m2", "へいべい", :plain),
    Counter("Ω", "オーム", :plain),
    Counter("本", "ほん", :h_to_b),
    Counter("分", "ふん", :h_to_p),
    Counter("回", "かい", :k),
  ]

  Reader(counters + more)
}
