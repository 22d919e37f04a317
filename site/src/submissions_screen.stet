// The organizer's table of the talks that have been entered.
import fields
import extra/data_table { DataTable }
import ../../src/organizing
import ../../src/talks { Talk }
import ./layout { OrganizerLayout }
import ./talk_parts { SubjectBadge, WithdrawButton }

data TalkRow { id: Text, title: Text, speaker: Text, subject: Text, free_slots: Int }

TalkRow is fields.Fields

const columns = [
  data_table.column("title", "Title", cell_class: "wrap"),
  data_table.column("speaker", "Speaker"),
  data_table.column("subject", "Subject", filter: true),
  data_table.column("free_slots", "Slots they can make"),
  data_table.actions_column("Withdraw"),
]

view SubmissionsScreen() at "/organize/talks" in OrganizerLayout {
  live submissions = await Server.organizing.submissions()
  live talks_by_id = Map.of(@submissions, it => (it.talk.id, it.talk))
  live rows = @submissions.map(it => TalkRow {
    id: it.talk.id,
    title: it.talk.details.title,
    speaker: it.talk.speaker,
    subject: it.talk.details.subject.title,
    free_slots: it.free_slots,
  })

  live table = data_table.table(@rows, row => row.id, columns)

  <title>"Talks"</title>
  <hgroup>
    <h1>"Talks"</h1>
    <p>"If they don't all fit, everyone's first talk comes first, in the order of entry."</p>
  </hgroup>
  <DataTable table={@table} label="Talks" empty="No talks have been entered yet.">
    view cell(row, field) {
      talk = @talks_by_id.get(row.id) else return
      match field {
        "subject" => <SubjectBadge subject={talk.details.subject}/>
        "actions" => <WithdrawButton talk={talk}/>
        else => "{@table.cell_text(row, field)}"
      }
    }
  </DataTable>
}
