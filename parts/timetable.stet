// Counts the frames.

pub type Timetable { pub readonly frames_begun: Int = 0 }

pub fn Timetable.new() -> Timetable { Timetable {} }

pub fn Timetable.begin_frame(edit self) { @frames_begun += 1 }
