// Well-known nicknames. A directory's file can add personal ones.

// Each line is a family of plain words that may stand for one another.
const families = """
  abigail abby abbie gail
  albert al bert
  alejandro ale alex
  alexander aleksandr alex al alec sandy sasha xander
  alexandra aleksandra alex lexi ola sandra sandy sasha
  andrew andy drew
  anne ann anna annie nancy
  anthony antonio tony toni
  barbara barb babs basia
  benjamin ben benny benji
  catherine katherine kathryn kathleen cat cathy kat kate katie kathy kit kitty
  charles charlie chuck chas
  charlotte charlie lottie
  christina christine chris chrissy tina
  christopher chris kit topher
  daniel dan danny
  david dave davy
  deborah deb debbie
  dmitri dmitry dima
  dorothy dot dottie dolly
  edward ed eddie ned ted teddy
  ekaterina yekaterina katya
  eleanor ellie nell nora
  elizabeth elisabeth beth betsy betty eliza libby lisa liz lizzie lizzy
  francis frank fran
  francisco paco pancho
  frederick fred freddie
  giuseppe beppe peppe
  gregory greg
  guadalupe lupe
  henry hal hank harry
  ignacio nacho
  isabel isabella bella izzy
  jacob jake
  james jamie jim jimmy
  jennifer jen jenny
  jessica jess jessie
  johannes hans hannes
  john jack johnny
  jonathan jon jonny
  jose pepe
  joseph joe joey
  katarzyna kasia
  lawrence laurence larry
  malgorzata gosia
  margaret daisy maggie marge meg peggy
  maria mary masha mia molly polly
  matthew matt
  michael mick mickey mike
  mikhail misha
  mohammed mohamed muhammad mo
  natalia natalie nat natasha
  nicholas nicolas nick nico
  patricia pat patty tricia trish
  patrick padraig paddy pat
  peter pete
  philip phillip phil pip
  rebecca becca becky
  richard dick rich richie rick ricky
  robert bob bobby rob robbie bert
  samantha sam sammy
  samuel sam sammy
  sarah sara sadie sally
  stephen steven steve
  susan susanna sue susie suzy
  theodore ted teddy theo
  thomas tom tommy
  timothy tim
  victoria tori vicky vicki
  vladimir volodya vova
  william bill billy liam will willy
  """

const families_by_name: Map<Text, List<Int>> = number_families()

fn number_families() -> Map<Text, List<Int>> {
  var by_name = Map<Text, List<Int>>()
  for number, family in families.lines() {
    for name in family.words() { by_name.get_or_insert(name, []).push(number) }
  }

  by_name
}

// Two words may name the same person if they have one of these numbers in common.
pub fn families_of(word: Str) -> List<Int> { families_by_name.get(word) else [] }
