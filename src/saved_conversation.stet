// Private conversations as they're saved. What a page is shown is in conversations.stet.
import server/private_rows { Private }
import server/store

// For each person, in each conversation.
pub const most_messages_each = 100

pub type MessageText = Text
  where not it.is_blank() and it.char_count() <= 1_000, "Write a message of up to 1,000 characters."

// The post's id and the reader's, so nobody has two on a post. The other person is its writer.
pub type ConversationKey = (Text, Text)

pub type Party = writer | reader

pub fn Party.other(self) -> Party {
  if self is :writer { :reader } else { :writer }
}

// `times` is how often it has been turned on. That tells a mail which was held up that there has
// been a mute since, even one that's been undone.
pub data Mute { is_on: Bool = false, times: Int = 0 }

// What one of the two has done. `read_count` is how many of the other's messages they've been
// shown. `mute` is only for the reader of an unsigned post, and `State.mutes` has all the others.
pub data Side { read_count: Int = 0, has_closed: Bool = false, mute: Mute = Mute {} }

// Pages and links use `id`, since a steward could look up the address of the reader in the key.
pub data Conversation { id: Text, writer: Side = Side {}, reader: Side = Side {} }

pub fn Conversation.side(self, party: Party) -> Side {
  if party is :writer { @writer } else { @reader }
}

pub fn Conversation.with_side(self, party: Party, side: Side) -> Conversation {
  if party is :writer {
    Conversation { ..self, writer: side }
  } else {
    Conversation { ..self, reader: side }
  }
}

pub fn Conversation.is_closed(self) -> Bool { @writer.has_closed or @reader.has_closed }

pub data ConversationIndexes { id: store.Index<Text>, reader: store.Index<Text> }

pub ConversationIndexes is store.Indexes<ConversationKey, Conversation> {
  fn add_keys(edit self, key: ConversationKey, conversation: Conversation) {
    @id.add_unique(conversation.id)
    @reader.add(key.1)
  }
}

// Its conversation's key, and then its number there, from 1.
pub type MessageKey = (Text, Text, Int)

// Whoever sent it is the text's owner.
pub data PrivateMessage { text: Private<MessageText>, sent_at: Moment }

pub data MessageIndexes { conversation_and_sender: store.Index<(Text, Text, Text)> }

pub MessageIndexes is store.Indexes<MessageKey, PrivateMessage> {
  fn add_keys(edit self, key: MessageKey, message: PrivateMessage) {
    @conversation_and_sender.add((key.0, key.1, message.text.owner))
  }
}
