// How much each member has to read in a thread, so that staff can tell when a summary would help.
import fields
import extra/data_table
import ../../src/coverage { MemberBacklog }

data ReaderRow {
  id: Text,
  name: Text,
  unread: Int,
  questions: Int,
  corrections: Int,
  words_in_full: Int,
  words_to_read: Int,
}

ReaderRow is fields.Fields

pub view ReadersTable(readers: [MemberBacklog]) {
  live rows = readers.map(reader => ReaderRow {
    id: reader.member.id,
    name: reader.member.name,
    unread: reader.backlog.unread,
    questions: reader.backlog.questions,
    corrections: reader.backlog.corrections,
    words_in_full: reader.backlog.words_in_full,
    words_to_read: reader.backlog.words_to_read,
  })

  live columns = [
    data_table.column("name", "Member"),
    data_table.column("unread", "Unread", width: 90),
    data_table.column("questions", "To answer", width: 105),
    data_table.column("words_in_full", "Words in full", width: 120),
    data_table.column("words_to_read", "With summaries", width: 150),
    data_table.column("corrections", "Corrections owed", width: 155),
  ]

  live table = data_table.table(
    @rows,
    row => row.id,
    @columns,
    default_sort: "-words_to_read",
    is_paged: false,
  )

  <data_table.Table table={@table} label="What each member has to read"/>
}
