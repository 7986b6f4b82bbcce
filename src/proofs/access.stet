// Why a thread's rows, in the order of their keys, are its messages from 1 to its count.
part of access

// Numbers that rise, and that are just those from 1 to `count`, go up by one each time.
proof fn counts_up(messages: [Message], count: Int) {
  require count >= 0
  require every at in 1..messages.size { messages[at - 1].number < messages[at].number }
  require every message in messages { 1 <= message.number <= count }
  require every number in 1..=count {
    any message in messages { message.number == number }
  }

  claim messages.size == count and every at, message in messages { message.number == at + 1 }

  last = messages.last() else return
  prove every at in 0..messages.size - 1 { messages[at].number < last.number }
  prove last.number == count
  counts_up(messages[..messages.size - 1], count - 1)
}
