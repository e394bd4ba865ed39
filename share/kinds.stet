// The kinds of thing that get left behind. Each has one question of its own.

pub table Kind | label: Str           | question: Str {
  clothing     | "Clothing"           | "What size is it, and what's in the pockets?"
  footwear     | "Shoes"              | "What size are they?"
  toy          | "Toy or game"        | "What is it wearing, or what goes with it?"
  electronics  | "Phone or gadget"    | "What's on the case or the screen?"
  keys         | "Keys"               | "What else is on the ring?"
  wallet       | "Wallet"             | "What's inside it?"
  bag          | "Bag"                | "What's inside it?"
  glasses      | "Glasses"            | "What are the lenses and the case like?"
  jewelry      | "Jewelry or watch"   | "What is it made of?"
  kitchen      | "Bottle or cookware" | "How big is it, and what was in it?"
  camping      | "Camping gear"       | "What size or model is it?"
  sports       | "Sports gear"        | "What size or model is it?"
  other        | "Something else"     | "What else would only its owner know?"
}
