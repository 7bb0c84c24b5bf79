// A schedule's headings, which schedule_sheet.stet reads and merged_schedule.stet writes. The
// reader compares them in lower case.

pub const label = "label"
pub const area = "area_dm2"
pub const owner = "owner"

// The reader knows a download by these two, and takes its marks off. So if either were renamed, the
// downloads that people already have would keep their marks when they're sent back.
pub const plan_upload = "plan_upload"
pub const schedule_upload = "schedule_upload"
