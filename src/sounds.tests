fn apart(one: Str, other: Str) -> Int? { distance(of(one), of(other)) }

// Takes pairs such as "shawn/sean".
fn is_alike(pair: Str) -> Bool {
  (heard, some(known)) = pair.cut('/') else panic("a pair has a slash")
  apart(heard, known) is not none
}

test "names are found as an English speaker might write them down" {
  pairs = """
    shawn/sean shivawn/siobhan shevon/siobhan neev/niamh keeva/caoimhe seersha/saoirse eefa/aoife
    owen/eoin shinaid/sinead keeran/ciaran win/nguyen nwen/nguyen newin/nguyen wakeen/joaquin
    horhay/jorge hozay/jose wan/juan heemena/ximena giyermo/guillermo franswa/francois zhak/jacques
    kshishtof/krzysztof christoph/krzysztof voytek/wojciech wookash/lukasz kovalski/kowalski
    shmit/schmidt mueller/muller meyer/maier yohan/johann shao/xiao jang/zhang ching/qing lee/li
    leigh/lee smyth/smith tomson/thompson nite/knight rite/wright jeff/geoff kathryn/catherine
    steven/stephen filip/phillip muhamad/mohammed preeya/priya laxmi/lakshmi makdonald/mcdonald
    """
  expect pairs.words().filter(pair => not is_alike(pair)).join(" ") == ""
}

test "names that sound different are kept apart" {
  pairs = "sean/mark smith/jones anna/otto robert/rupa maria/martin li/ng peter/paula kim/tom"
  expect pairs.words().filter(pair => is_alike(pair)).join(" ") == ""
}

test "another vowel is nearer than another consonant" {
  expect ["dann", "don", "tan"].map(name => apart("dan", name)) == [0, 1, 2]
}

test "a word in another script sounds like nothing" {
  expect apart("иван", "петр") is none and apart("h", "王") is none
}

type Letter = u8 where 'a' <= it <= 'z'

test "a word sounds like itself, and likeness is mutual" (
  ones: List<Letter>,
  others: List<Letter>,
) {
  one = ones.map(letter => "{Char(letter)}").join("")
  other = others.map(letter => "{Char(letter)}").join("")
  expect one.is_empty() or apart(one, one) == 0
  expect apart(one, other) == apart(other, one)
}
