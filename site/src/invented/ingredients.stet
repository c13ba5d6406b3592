// What an invented family is made from. The changes are of kinds that Bantu languages have been
// through, but no word or language here is real.
import ../rules/stems { Place }

pub const names: List<Text> = [
  "Lomeka", "Nyavu", "Tɔmbal", "Dikola", "Sɛŋgi", "Wanduli", "Ebosa", "Kumɛl", "Zaŋgola",
]

// A noun class, or the verbs. Each language picks one of the prefixes.
pub table Class | prefixes: Str | meanings: Str {
  people        | "mu mo mʉ"    | "person,child,woman,man,stranger,chief,thief,friend"
  growing       | "mu o ʉ"      | "tree,root,tail,heart,head,mouth,moon,month,rope,river,smoke"
  paired        | "di a lə"     | "eye,tooth,egg,stone,name,knee,cloud,sun,day,leaf,belly,ear"
  liquids       | "ma mə me"    | "water,blood,oil,ashes,saliva,palm wine"
  things        | "ki e i"      | "bone,skin,hoe,basket,pot,mortar,yam,seed,forest,field,bark"
  long          | "lu o du"     | "firewood,tongue,feather,horn,hair,path,voice,word"
  animals       | ""            | "dog,goat,hen,bird,fish,snake,elephant,leopard,louse,bee,meat,animal,rain,house,village,hunger"
  verbs         | "ku li ɛ"     | "eat,drink,die,sleep,see,hear,know,walk,come,give,bite,burn,cook,dig,laugh,sing,swim,wash"
}

// These came with trade, after most of the sounds had changed.
pub const trade_goods: List<Text> = ["rice", "money", "soap", "lamp"]

// In one of the languages, the word for the first meaning has come to have the second.
pub const shifts: List<(Text, Text)> = [
  ("tree", "firewood"), ("sun", "day"), ("moon", "month"), ("meat", "animal"), ("house", "village"),
  ("skin", "bark"), ("voice", "word"), ("hair", "feather"), ("forest", "field"),
]

// Each item is a sound of the ancestor, and then what it may turn into. A later vowel has exactly
// two such outcomes, since a language loses or weakens all of them together.
pub table changes(place: Place) -> Str {
  :first_consonant => "p>f>h t>l>r k>∅>x b>v>w d>z>ɗ s>ʃ>ts m ny>n mb>mv>mp ŋg>ŋk>y kw>kp>pf"
  :first_vowel     => "i>ɨ e>ə ɛ>ɛɛ a>aa ɔ>ɔɔ u>ʉ"
  :later_consonant => "t>d>r k>g>ʔ b>p>w l>y m nd>n>nj ŋg>ŋ>ŋk"
  :later_vowel     => "a>∅>ə i>∅>e u>∅>o"
}
