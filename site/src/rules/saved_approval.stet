// An approval as it's saved, in each of its versions. approval.stet says when one stands.
import json { Json }
import ./packed { Packed }

// `record` is the text that was approved, so that a later change to it is noticed.
pub data Approval { at: Moment, record: Packed }

pub Approval is Json {
  version = 2
  fn upgrade(take old: ApprovalV1) -> Approval {
    Approval { at: old.at, record: Packed.of(old.record) }
  }
}

// The page's first version saved the report as one plain text.
data ApprovalV1 { at: Moment, record: Text }
pub ApprovalV1 is Json
