// The sites and tasks of a generated estate, and the ways of typing their names.

pub type Spelling = usual | capitals | split_accent | padded | pasted
pub data Forms { usual: Text, capitals: Text, split_accent: Text, pasted: Text }

// There are few sites and tasks, so that records often meet. One site's name begins another's.
pub table Site | forms: Forms {
  meadow       | meadow_forms
  east_meadow  | east_meadow_forms
  pond         | pond_forms
}

const meadow_forms = Forms {
  usual: "Pr\u{e9}",
  capitals: "PR\u{c9}",
  split_accent: "pre\u{301}",
  pasted: "Pr\u{e9}\u{200b}",
}

const east_meadow_forms = Forms {
  usual: "Pr\u{e9}, east",
  capitals: "PR\u{c9}, EAST",
  split_accent: "pre\u{301}, east",
  pasted: "Pr\u{e9},\u{a0} east",
}

const pond_forms = Forms {
  usual: "L'\u{e9}tang",
  capitals: "L'\u{c9}TANG",
  split_accent: "l'e\u{301}tang",
  pasted: "L\u{2019}\u{e9}tang",
}

pub table Task | forms: Forms {
  paths        | paths_forms
  fences       | fences_forms
}

const paths_forms = Forms {
  usual: "All\u{e9}es",
  capitals: "ALL\u{c9}ES",
  split_accent: "alle\u{301}es",
  pasted: "Al\u{ad}l\u{e9}es",
}

const fences_forms = Forms {
  usual: "Cl\u{f4}ture",
  capitals: "CL\u{d4}TURE",
  split_accent: "clo\u{302}ture",
  pasted: "\u{feff}Cl\u{f4}ture",
}

// The name as it's printed, which is without any padding.
pub fn Forms.spelled(self, spelling: Spelling) -> Text {
  match spelling {
    :usual | :padded => @usual
    :capitals => @capitals
    :split_accent => @split_accent
    :pasted => @pasted
  }
}

// The name as it's typed in a file.
pub fn Forms.cell(self, spelling: Spelling) -> Text {
  name = @spelled(spelling)
  if spelling is :padded { "\" {name}\u{a0}\"" } else { "\"{name}\"" }
}

pub data SpelledSite { site: Site, spelling: Spelling }
pub type SpelledSites = List<SpelledSite> where it.size <= 6

pub fn sites_file(rows: [SpelledSite]) -> Text {
  var text = "site\n"
  for row in rows { text += "{row.site.forms.cell(row.spelling)}\n" }

  text
}

pub fn only_options(chosen: [SpelledSite]) -> Text {
  chosen.map(row => " --only \"{row.site.forms.spelled(row.spelling)}\"").join("")
}
