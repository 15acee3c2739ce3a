// Why a campaign refuses a tag.
import ./register { Seedling, Tag }
import ./retags { Retag }

pub type Refusal =
  | unknown_tag(Tag)
  | tag_taken(Seedling)
  // The tag is free, but a seedling with this position and day gave it up.
  | planting_under_former_tag(Retag)
  // A seedling with this position and day gave up the tag, and another has it now.
  | survey_under_former_tag(Retag)
