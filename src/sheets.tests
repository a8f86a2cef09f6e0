// Each kind of file that the command reads, as a person would type it, with a column of notes.

// The columns that every file of rules has.
pub const rules_header = "site,task,work,repeat,interval,first,season"

pub table FileKind | columns: Str {
  rules            | rules_header
  done             | "site,task,date"
  closures         | "site,bars,first,last"
  sites            | "site"
  off              | "first,last"
}

pub fn FileKind.header(self) -> Text { "{@columns},note" }

// A good row that ends where its note begins. Rules with different numbers are for different tasks.
pub fn FileKind.row(self, number: Int) -> Text {
  match self {
    :rules => "Meadow,Path {number},mowing,fixed,2 weeks,2027-03-01,all year,"
    :done => "Meadow,Paths,2027-03-01,"
    :closures => "Meadow,all,2027-03-10,2027-04-05,"
    :sites => "Meadow,"
    :off => "2027-03-01,2027-03-02,"
  }
}

pub table Note  | typed: Str        | is_whole: Bool {
  blank         | ""                | true
  word          | "larks"           | true
  quoted_comma  | "\"larks, owls\"" | true
  doubled_quote | "\"\"\"\""        | true
  ditto         | "\""              | false
  left_open     | "\"larks"         | false
  inches        | "6\""             | false
}

pub table LineEnd | typed: Str {
  lf              | "\n"
  cr_lf           | "\r\n"
  lf_and_blank    | "\n\n"
  cr_lf_and_blank | "\r\n\r\n"
}
