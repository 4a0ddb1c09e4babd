// Spells out the amounts in each argument, or in a sample sentence if there are none.

import josushi { Counter, Reader, Term }

const sample = "四月二十日、学生2人と先生12人が鉛筆を300本と卵を10個買い、馬を3頭見た。"

const ordinary_words = ["一緒", "統一", "三日月", "本部", "一部", "以上", "以下", "今月", "来月"]

fn everyday_counters() -> List<Counter> {
  [
    Counter("本", "ほん", :h_to_b),
    Counter("匹", "ひき", :h_to_b),
    Counter("分", "ふん", :h_to_p),
    Counter("個", "こ", :k),
    Counter("階", "かい", :k_to_g),
    Counter("枚", "まい", :plain),
    Counter("羽", "わ", :w_to_b),
    Counter("キロ", "キロ", :loan_k),
    Counter("%", "パーセント", :loan_p),
    Counter("歳", "さい", :s, [:whole(20, ["はたち", "にじゅっさい", "にじっさい"])]),
    Counter("円", "えん", :plain, [:ending(4, ["よえん"])]),
    Counter("年", "ねん", :plain, [:ending(4, ["よねん"]), :ending(7, ["ななねん", "しちねん"])]),
    Counter("月", "がつ", :plain, [
      :whole(4, ["しがつ"]),
      :whole(7, ["しちがつ"]),
      :whole(9, ["くがつ"]),
    ]),
    people(),
    days(),
  ]
}

fn people() -> Counter {
  Counter("人", "にん", :plain, [
    :whole(1, ["ひとり"]),
    :whole(2, ["ふたり"]),
    :ending(4, ["よにん"]),
    :ending(7, ["ななにん", "しちにん"]),
  ])
}

fn days() -> Counter {
  Counter("日", "にち", :plain, [
    :whole(1, ["いちにち", "ついたち"]),
    :whole(2, ["ふつか"]),
    :whole(3, ["みっか"]),
    :whole(5, ["いつか"]),
    :whole(6, ["むいか"]),
    :whole(7, ["なのか"]),
    :whole(8, ["ようか"]),
    :whole(9, ["ここのか"]),
    :whole(10, ["とおか"]),
    :whole(20, ["はつか"]),
    :ending(4, ["よっか"]),
    :ending(7, ["しちにち", "ななにち"]),
    :ending(9, ["くにち"]),
    :after("月", 1, ["ついたち"]),
    :after("今月", 1, ["ついたち"]),
    :after("来月", 1, ["ついたち"]),
  ])
}

fn ways(term: Term) -> Text { ([term.kana] + term.alternatives).join(" or ") }

fn show(reader: Reader, text: Str) {
  reading = reader.read(text)
  Console.print(reading.text())
  for piece in reading.pieces {
    match piece {
      :amount(amount) => {
        Console.print("  {amount.written}: {([amount.kana] + amount.alternatives).join(" or ")}")
      }
      :range(range) =>
        Console.print("  {range.written}: from {ways(range.first)} to {ways(range.second)}")
      :fraction(fraction) => Console.print(
        "  {fraction.written}: {ways(fraction.numerator)} over {ways(fraction.denominator)}"
      )
      :unread(unread) => Console.print("  left unchanged: {unread}")
      :plain(_) => {}
    }
  }
}

fn main() {
  reader = Reader(everyday_counters(), ordinary_words)
  texts = Env.args()
  if texts.is_empty() { show(reader, sample) }
  for text in texts { show(reader, "{text}") }
}
