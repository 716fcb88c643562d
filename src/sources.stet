// Puts a statute and its amendments together, from any arrangement of files.
import ./acts { Amendment, Statute }
import ./parser
import ./timeline { Timeline }

pub data Source { name: Text, text: Text }

pub data Unusable { message: Text }

pub fn read(sources: [Source]) -> Timeline fails Unusable {
  var statute: Statute? = none, amendments = List<Amendment>(), file_of = Map<Int, Text>()
  for source in sources {
    contents = parser.parse(source.text) catch e {
      fail Unusable { message: "{source.name}:{e.line}: {e.message}" }
    }

    for found in contents.statutes {
      if statute is some(first) {
        fail Unusable {
          message: "{source.name}: {found.title} is a second statute, after {first.title}",
        }
      }

      statute = found
    }

    // The order of amendments depends on their numbers being different.
    for amendment in contents.amendments {
      if file_of.get(amendment.number) is some(name) {
        fail Unusable {
          message: "{source.name}: there's already an amendment {amendment.number}, in {name}",
        }
      }

      file_of[amendment.number] = source.name
      amendments.push(amendment)
    }
  }

  Timeline.new(
    statute else fail Unusable { message: "none of the files has a statute" },
    amendments,
  )
}
