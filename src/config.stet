// settings.json: who translates what, on which terms, and when a line is held back.
import json { Json }
import unicode
import ./pricing { Discounts, Money, Percent, Rate }

// A file's whole name can have 255 bytes. An order that could never be written would stop every
// run.
pub type NamePart = Text where it.size <= 200, "is too long for a file's name"

// A code has only one spelling, or a change from pt-br to pt_BR would order the whole game again.
pub type Language = NamePart where is_language(it), "must be a lower-case code, such as de or pt-br"

fn is_language(code: Str) -> Bool {
  not code.is_empty() and code.bytes.all(c => c is 'a'..='z' | '0'..='9' | '-')
}

// It names a folder in the outbox.
pub type VendorName = NamePart where is_vendor_name(it), "must be letters, digits and hyphens"

fn is_vendor_name(name: Str) -> Bool {
  not name.is_empty() and name.chars.all(c => unicode.is_letter(c) or c is '0'..='9' | '-')
}

pub type Minimum = Money where it >= 0

pub data Vendor {
  name: VendorName,
  currency: Text,
  minimum: Minimum,
  rates: Map<Language, Rate>,
  discounts: Discounts = Discounts {},
  cancel_fee: Percent = 0,
}

pub type Positive = Int where it >= 1

// A line is held back while it has changed `changes` times within the last `days` days.
pub data Hold { changes: Positive = 2, days: Positive = 7 }

pub data Config is Json { vendors: List<Vendor>, hold: Hold = Hold {} }

pub type Clash = vendor(Text) | language(Text)

pub Clash is Shown {
  fn text(self) -> LogLine {
    match self {
      :vendor(name) => "two vendors are named {name}"
      :language(code) => "two vendors have a rate for {code}"
    }
  }
}

pub fn Config.languages(self) -> List<Language> {
  claim every code in result {
    any vendor in @vendors { vendor.rates.has(code) }
  }

  claim every vendor in @vendors {
    every code, _ in vendor.rates { result.has(code) }
  }

  @vendors.flat_map(vendor => vendor.rates.keys())
}

pub fn parse(text: Str) -> Config {
  config = json.decode_strict<Config>(text)
  var names = Set<Text>(), languages = Set<Text>()
  for vendor in config.vendors {
    if not names.add(vendor.name) { fail Clash.vendor(vendor.name) }
  }

  for code in config.languages() {
    if not languages.add(code) { fail Clash.language(code) }
  }

  config
}
