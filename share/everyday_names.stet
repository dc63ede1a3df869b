// Names that are also everyday English words, or small parts of longer names. These name someone
// only when they have a capital, or "I will" would give Will a free reply to nearly every answer.
pub const all: List<Text> = [
  "al", "an", "art", "ash", "autumn", "baker", "ball", "banks", "bell", "best", "bill", "bin",
  "bishop", "black", "blue", "bond", "book", "brown", "bush", "can", "case", "chance", "chase",
  "cook", "cross", "da", "dawn", "day", "de", "del", "der", "di", "do", "drew", "du", "el", "even",
  "faith", "field", "ford", "frank", "free", "gay", "good", "grace", "grant", "gray", "green",
  "grey", "guy", "hall", "hardy", "he", "hill", "hope", "house", "hunt", "jack", "job", "joy",
  "june", "king", "la", "lane", "law", "le", "little", "long", "love", "low", "major", "man",
  "march", "mark", "max", "may", "miles", "more", "nick", "north", "page", "park", "pat", "penny",
  "power", "price", "ray", "read", "rice", "rich", "rob", "rose", "sharp", "short", "sky", "small",
  "so", "song", "south", "spring", "stone", "strong", "sue", "summer", "sun", "to", "van", "von",
  "ward", "wells", "west", "white", "will", "winter", "wise", "wood", "young",
]
