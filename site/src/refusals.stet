// The fields that the plan rests on and that hold refused text. Nothing here is saved.
import ./rules/plan { Outcome }
import ./rules/rating { Rating }

// `in_use` is none if the field has never had a number.
pub data Refusal { field: Text, in_use: Text? }

pub var standing = List<Refusal>()
pub live has_any = not @standing.is_empty()

// The refusal stands for as long as this is drawn, so it can't outlast its field.
pub view Stands(refusal: Refusal) {
  task report {
    restart on refusal

    reported = copy refusal
    @standing.push(reported)
    on_exit(() => @standing.retain(other => other != reported))
    await until false
  }
}

pub fn rate(outcome: Outcome) -> Rating { Rating.of(outcome, @has_any) }
