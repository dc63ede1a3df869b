// The commonest words in English and on a campus, and names that are also everyday words or small
// parts of longer names. These name someone only when they have a capital, or "I will cut the rent"
// would give Will and Thế a free reply to nearly every answer.
pub const all: List<Text> = [
  "a", "able", "about", "above", "accept", "across", "act", "action", "actually", "add", "after",
  "afternoon", "again", "against", "age", "ago", "agree", "ahead", "air", "al", "all", "allow",
  "almost", "alone", "along", "already", "also", "although", "always", "am", "among", "amount",
  "an", "and", "another", "answer", "any", "anybody", "anyone", "anything", "anyway", "anywhere",
  "are", "area", "aren", "argue", "arm", "around", "art", "as", "ash", "ask", "asked", "asking",
  "at", "ate", "autumn", "available", "away", "back", "bad", "bag", "baker", "ball", "bank",
  "banks", "bar", "base", "be", "bear", "beat", "became", "because", "become", "bed", "been",
  "before", "began", "begin", "behind", "being", "believe", "bell", "below", "best", "better",
  "between", "big", "bill", "bin", "bishop", "bit", "black", "blue", "board", "body", "bond",
  "book", "books", "born", "both", "bottom", "bought", "box", "boy", "break", "bring", "brought",
  "brown", "budget", "build", "building", "built", "bus", "buses", "bush", "business", "busy",
  "but", "buy", "by", "call", "called", "came", "campaign", "campus", "can", "candidate",
  "candidates", "cannot", "car", "card", "care", "carry", "case", "catch", "cause", "center",
  "centre", "certain", "chance", "change", "changes", "charge", "chase", "cheap", "check", "child",
  "children", "choice", "choose", "city", "class", "classes", "clean", "clear", "close", "club",
  "clubs", "cold", "college", "come", "comes", "coming", "common", "community", "company",
  "control", "cook", "cost", "costs", "could", "couldn", "council", "count", "country", "couple",
  "course", "courses", "cover", "create", "cross", "cut", "cuts", "da", "dark", "date", "dawn",
  "day", "days", "de", "dead", "deal", "dean", "dear", "debt", "decide", "decision", "deep",
  "degree", "del", "department", "der", "deserve", "di", "did", "didn", "die", "difference",
  "different", "dinner", "do", "doctor", "does", "doesn", "dog", "doing", "done", "door", "down",
  "draw", "dream", "drew", "drink", "drive", "drop", "du", "due", "during", "each", "early", "easy",
  "eat", "either", "el", "election", "else", "end", "enjoy", "enough", "even", "evening", "event",
  "events", "ever", "every", "everybody", "everyone", "everything", "everywhere", "exactly", "exam",
  "example", "exams", "expect", "experience", "explain", "eye", "eyes", "face", "fact", "faculty",
  "fail", "fair", "faith", "fall", "family", "far", "fast", "father", "fear", "fee", "feel", "fees",
  "feet", "fell", "felt", "few", "field", "fight", "figure", "fill", "final", "finally", "find",
  "fine", "fire", "first", "fit", "five", "fix", "floor", "follow", "food", "foot", "for", "force",
  "ford", "forget", "form", "forward", "found", "four", "frank", "free", "friend", "friends",
  "from", "front", "full", "fun", "fund", "funding", "future", "game", "gave", "gay", "general",
  "get", "gets", "getting", "girl", "give", "given", "gives", "giving", "go", "goal", "goes",
  "going", "gold", "gone", "good", "got", "grace", "grade", "grades", "grant", "gray", "great",
  "green", "grey", "ground", "group", "groups", "grow", "guy", "gym", "had", "hadn", "half", "hall",
  "halls", "hand", "hands", "happen", "happy", "hard", "hardy", "has", "hasn", "hate", "have",
  "having", "he", "head", "health", "hear", "heard", "heart", "held", "hello", "help", "her",
  "here", "herself", "hey", "hi", "high", "higher", "hill", "him", "himself", "his", "history",
  "hit", "hold", "home", "hope", "hot", "hour", "hours", "house", "housing", "how", "however",
  "huge", "human", "hundred", "hunt", "i", "idea", "ideas", "if", "important", "improve", "in",
  "include", "including", "increase", "information", "inside", "instead", "interest", "into", "is",
  "isn", "issue", "issues", "it", "its", "itself", "jack", "job", "jobs", "join", "joy", "june",
  "just", "keep", "kept", "key", "kid", "kids", "kind", "king", "knew", "know", "known", "knows",
  "la", "lab", "land", "lane", "language", "large", "last", "late", "later", "law", "lay", "le",
  "lead", "leader", "learn", "least", "leave", "lecture", "lectures", "led", "left", "less", "let",
  "letter", "level", "library", "lie", "lies", "life", "light", "like", "likely", "line", "link",
  "list", "listen", "little", "live", "lives", "living", "ll", "loan", "local", "long", "longer",
  "look", "looking", "lose", "lost", "lot", "lots", "love", "low", "lower", "luck", "lunch", "made",
  "main", "major", "make", "makes", "making", "man", "many", "march", "mark", "market", "matter",
  "matters", "max", "may", "maybe", "me", "mean", "means", "meet", "meeting", "member", "members",
  "men", "met", "middle", "might", "miles", "million", "mind", "mine", "minute", "minutes", "miss",
  "moment", "money", "month", "months", "more", "morning", "most", "mother", "move", "much",
  "music", "must", "my", "myself", "name", "near", "nearly", "need", "needed", "needs", "neither",
  "never", "new", "news", "next", "nice", "nick", "night", "nine", "no", "nobody", "none", "nor",
  "north", "not", "note", "nothing", "now", "number", "of", "off", "offer", "office", "officer",
  "often", "oh", "ok", "okay", "old", "on", "once", "one", "ones", "only", "onto", "open", "or",
  "order", "other", "others", "our", "ours", "ourselves", "out", "outside", "over", "own", "page",
  "paid", "paper", "parent", "parents", "park", "part", "party", "pass", "past", "pat", "pay",
  "paying", "penny", "people", "per", "perhaps", "person", "phone", "pick", "piece", "place",
  "places", "plan", "plans", "play", "please", "plus", "point", "policy", "poor", "position",
  "possible", "post", "power", "present", "president", "pretty", "price", "probably", "problem",
  "problems", "process", "promise", "proud", "provide", "public", "pull", "push", "put", "question",
  "questions", "quick", "quickly", "quite", "race", "raise", "ran", "rate", "rather", "ray", "re",
  "reach", "read", "ready", "real", "really", "reason", "record", "red", "remember", "rent",
  "rents", "reply", "report", "research", "rest", "result", "return", "rice", "rich", "right",
  "rights", "rise", "risk", "road", "rob", "role", "room", "rooms", "rose", "round", "rule",
  "rules", "run", "running", "sad", "safe", "said", "same", "sat", "save", "saw", "say", "saying",
  "says", "school", "schools", "science", "sea", "season", "seat", "second", "see", "seem", "seems",
  "seen", "sell", "send", "sense", "sent", "serve", "service", "services", "set", "seven",
  "several", "shall", "share", "sharp", "she", "short", "should", "shouldn", "show", "shut", "side",
  "sign", "simple", "simply", "since", "sing", "single", "sit", "six", "size", "sky", "sleep",
  "slow", "small", "so", "social", "societies", "society", "some", "somebody", "someone",
  "something", "sometimes", "somewhere", "son", "song", "soon", "sorry", "sort", "sound", "south",
  "space", "spaces", "speak", "special", "spend", "spent", "sport", "sports", "spring", "staff",
  "stand", "star", "start", "started", "state", "stay", "step", "still", "stone", "stop", "story",
  "street", "strong", "student", "students", "study", "stuff", "such", "sue", "summer", "sun",
  "support", "sure", "system", "table", "take", "taken", "takes", "taking", "talk", "tax", "tea",
  "teach", "teacher", "teaching", "team", "tell", "ten", "term", "test", "than", "thank", "thanks",
  "that", "the", "their", "theirs", "them", "themselves", "then", "there", "these", "they", "thing",
  "things", "think", "third", "this", "those", "though", "thought", "thousand", "three", "through",
  "time", "times", "to", "today", "together", "told", "tomorrow", "tonight", "too", "took", "top",
  "total", "touch", "toward", "towards", "town", "train", "tree", "tried", "true", "trust", "truth",
  "try", "trying", "tuition", "turn", "tutor", "twice", "two", "type", "under", "understand", "uni",
  "union", "university", "unless", "until", "up", "upon", "us", "use", "used", "using", "usually",
  "value", "van", "ve", "very", "view", "visit", "voice", "von", "vote", "voters", "votes",
  "voting", "wait", "walk", "wall", "want", "wanted", "wants", "war", "ward", "warm", "was", "wasn",
  "waste", "watch", "water", "way", "ways", "we", "wear", "week", "weekend", "weeks", "welcome",
  "welfare", "well", "wells", "went", "were", "weren", "west", "what", "whatever", "when", "where",
  "whether", "which", "while", "white", "who", "whole", "whom", "whose", "why", "wide", "wife",
  "will", "win", "winter", "wise", "wish", "with", "within", "without", "woman", "women", "won",
  "wood", "word", "words", "work", "worked", "working", "works", "world", "worse", "worst", "worth",
  "would", "wouldn", "write", "written", "wrong", "wrote", "yeah", "year", "years", "yes",
  "yesterday", "yet", "you", "young", "your", "yours", "yourself",
]
