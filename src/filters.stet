// Chooses replies by who sent them and what they say.
import ./addresses { Address }
import ./words

pub data Filter {
  only_automatic: Bool = false,
  from: Text? = none,
  saying: List<Text> = [],  // Any one of these is enough.
}

// All that a filter sees of a reply. So it can't match on the subject, or probe for a Bcc address.
pub data Gist { sender: Address, is_automatic: Bool, words: Text }

pub fn Filter.is_empty(self) -> Bool {
  not @only_automatic and @from is none and @saying.is_empty()
}

pub fn Filter.chooses(self, reply: Gist) -> Bool {
  // A reply has to pass each kind of filter that's given.
  claim result
    == ((reply.is_automatic or not @only_automatic)
      and (if @from is some(address) { reply.sender == address.lower_ascii() })
      and (@saying.is_empty() or any text in @saying {
        reply.words.lower_ascii().contains(words.tidy(text).lower_ascii())
      }))

  if @only_automatic and not reply.is_automatic { return false }
  if @from is some(address) and reply.sender != address.lower_ascii() { return false }
  if @saying.is_empty() { return true }

  said = reply.words.lower_ascii()
  @saying.any(text => said.contains(words.tidy(text).lower_ascii()))
}

const mine = Gist { sender: "di@co", is_automatic: false, words: "It's MINE, Zoë" }

expect Filter {}.chooses(mine)
expect Filter { from: "DI@CO", saying: ["yours", " 'S\t\nmin"] }.chooses(mine)
expect not Filter { only_automatic: true, from: "di@co" }.chooses(mine)
expect not Filter { from: each("i@co", ""), saying: ["mine"] }.chooses(mine)
expect not Filter { from: "di@co", saying: ["di@co", "ZOË"] }.chooses(mine)
