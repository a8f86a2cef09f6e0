// The days of the week on which a task's crew works.
import time { Date }

// Monday is first.
pub data WorkDays { is_worked: [Bool; 7] } where is_worked.has(true)

pub const every_day = WorkDays { is_worked: [true; 7] }

const names = ["Mon", "Tue", "Wed", "Thu", "Fri", "Sat", "Sun"]

pub fn WorkDays.has(self, date: Date) -> Bool { @is_worked[date.weekday() - 1] }

pub WorkDays is Shown {
  fn text(self) -> Text {
    var worked = List<Str>()
    for at, name in names {
      if @is_worked[at] { worked.push(name) }
    }

    worked.join(" ")
  }
}

pub WorkDays is FromText {
  misfit = "must be days or ranges of days, such as Mon..Wed Fri"

  fn read(text: Str) -> WorkDays? {
    if text.is_blank() { return every_day }
    var is_worked = [false; 7]
    for word in text.words() {
      (first_name, last_name) = word.cut_text("..")
      first = try find_day(first_name)
      last = try find_day(last_name else first_name)
      for step in 0..=(last - first).floor_mod(7) { is_worked[(first + step) % 7] = true }
    }

    WorkDays { is_worked }
  }
}

fn find_day(text: Str) -> Int? { names.find_where(name => name.equals_no_case_ascii(text)) }
