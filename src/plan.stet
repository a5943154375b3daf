// A booking or a rest, as it's saved.
import server/store
import ../share/schedule { Schedule }

pub type PlanTitle = Text
  where not it.is_blank() and it.char_count() <= 60, "Enter a title of up to 60 characters."

pub data PlanDetails { title: PlanTitle, schedule: Schedule }

// `revision` goes up with each change, so that one that's been undone is still noticed.
pub data Plan {
  room_id: Text,
  details: PlanDetails,
  is_cancelled: Bool,
  revision: Int,
  changed_by: Text,
  changed_at: Moment,
}

pub data PlanIndexes { room_year: store.Index<(Text, Int)> }

pub PlanIndexes is store.Indexes<Text, Plan> {
  fn add_keys(edit self, _id: Text, plan: Plan) {
    @room_year.add((plan.room_id, plan.details.schedule.year()))
  }
}
