// What every wording in the exercise means, written out by hand with no groups and no indentation.
// Each is tried on people with every value, so a range that's off by one shows even if nobody on
// the practice roster is at its edge.
import ./casebook { Casebook }
import ./exercise
import ./fixtures { casebook_from, column_named }
import ./markup
import ./reading { Reading }

// Each row is some values, and the wordings that stand for just those.
const departments = """
  Finance = Finance / in Finance / in the finance department
  Legal = Legal / in Legal / in the legal department
  Human Resources = Human Resources / HR / in Human Resources / in HR
  IT = IT / in IT / in the IT department
  Sales = Sales / in Sales / in the sales department
  Marketing = Marketing / in Marketing / in the marketing department
  Production = Production / in Production / in the production department
  Quality = Quality / quality control / in Quality / in quality control
  Shipping = Shipping / in Shipping / in the shipping department
  Warehouse = Warehouse / in the warehouse
  Finance,Legal,Human Resources,IT = back-office / in the back office
  Sales,Marketing = commercial / on the commercial side
  Production,Quality = food-making / on the food-making side
  Shipping,Warehouse = logistics / in logistics
  Finance,Legal,Human Resources,IT,Sales,Marketing = corporate / on the corporate side
  Production,Quality,Shipping,Warehouse = operations / in operations
  """

const roles = """
  accountant = accountant / bookkeeper
  analyst = analyst
  clerk = clerk
  lawyer = lawyer / attorney
  technician = technician / lab technician
  chemist = chemist
  operator = operator / machine operator
  driver = driver / truck driver
  supervisor = supervisor
  manager = manager
  accountant,analyst,clerk,lawyer = office worker
  technician,chemist = lab worker
  operator,driver = hourly worker
  supervisor,manager = member of management
  accountant,analyst,clerk,lawyer,technician,chemist,operator,driver,supervisor,manager = employee / staff member
  """

const sites = """
  Downtown = Downtown / head office / headquarters / at the head office / at headquarters
  Riverside = Riverside / at Riverside / at the Riverside plant
  Hillcrest = Hillcrest / at Hillcrest / at the Hillcrest plant
  Riverside,Hillcrest = factory / at one of the factories
  Downtown,Riverside,Hillcrest = company-site / at a company site
  """

const genders = """
  woman = woman / she / her / hers / herself / female
  man = man / he / his / him / himself / male
  woman,man = person / they / their / them / unnamed
  """

// The people that these are tried on have the numbers from 0 to 99.
const ages = """
  33 to 33 = 33-year-old / 33 years old / aged 33 / age 33 / 33 years of age / , 33,
  20 to 29 = twentysomething / twenty-something / in their twenties / in her twenties / in his twenties / twenties / 20s / , in their twenties,
  30 to 39 = thirtysomething / thirty-something / in their thirties / in her thirties / in his thirties / thirties / 30s / , in their thirties,
  40 to 49 = fortysomething / forty-something / in their forties / in her forties / in his forties / forties / 40s / , in their forties,
  50 to 59 = fiftysomething / fifty-something / in their fifties / in her fifties / in his fifties / fifties / 50s / , in their fifties,
  60 to 69 = sixtysomething / sixty-something / in their sixties / in her sixties / in his sixties / sixties / 60s / , in their sixties,
  40 to 59 = middle-aged / in middle age / , in middle age,
  0 to 39 = young / not yet forty / , not yet forty,
  40 to 99 = forty-plus / forty or older / , forty or older,
  16 to 16 = aged 16
  99 to 99 = aged ninety-nine
  """

const service = """
  33 to 33 = for 33 years / for 33 year / 33 years of service / 33 year of service / 33 years at the company / 33 years with the company / 33-year veteran / joined 33 years ago / hired 33 years ago
  0 to 4 = for under five years / under five years of service / recent hire / joined recently
  5 to 9 = for five to nine years / five to nine years of service / five-to-nine-year veteran / joined five to nine years ago
  10 to 19 = for ten to nineteen years / ten to nineteen years of service / ten-to-nineteen-year veteran / joined ten to nineteen years ago
  20 to 99 = for two decades or more / two decades or more of service / old hand / joined at least two decades ago
  0 to 9 = for less than a decade / less than a decade of service / newer hire / joined in the past decade
  10 to 99 = for a decade or more / a decade or more of service / long-serving employee / joined at least a decade ago
  0 to 0 = for zero years
  60 to 60 = for 60 years
  """

data Meaning { values: List<Text>, wordings: List<Text> }

fn meanings_in(rows: Str) -> List<Meaning> {
  rows.lines().map(row => {
    (values, some(wordings)) = row.cut_text(" = ") else panic("a row has an equals sign")
    Meaning {
      values: values_in(values),
      wordings: wordings.split('/').map(each => copy each.trim()),
    }
  })
}

fn values_in(text: Str) -> List<Text> {
  (from, some(to)) = text.cut_text(" to ") else return text.split(',').map(value => copy value)
  (some(low), some(high)) = (from.to_int(), to.to_int()) else panic("a range has two numbers")
  List.filled_by(high - low + 1, step => "{low + step}")
}

// The people differ only in one column, where they have each of the values once.
fn casebook_with(column: Size, values: Set<Text>) -> Casebook {
  var roster = "department,role,site,gender,age,years of service\n"
  for value in values {
    var cells: List<Text> = ["Finance", "clerk", "Downtown", "woman", "42", "12"]
    cells[column] = value
    roster.add("{cells.join(",")}\n")
  }

  casebook_from(exercise.hierarchy, roster)
}

test "every wording in the exercise fits just the people that it describes" {
  (name, rows) = each(
    ("department", departments),
    ("role", roles),
    ("site", sites),
    ("gender", genders),
    ("age", ages),
    ("years of service", service),
  )
  column = column_named(name)
  meanings = meanings_in(rows)
  book = casebook_with(column, Set.of(meanings.flat_map(meaning => copy meaning.values)))
  for meaning in meanings {
    for wording in meaning.wordings {
      found = Reading.new(book, markup.read("\{A: Jo {wording} left}"))
      details = found.details('A').filter(detail => detail.column == column)
      var fitting = Set<Text>()
      for at, person in book.staff.people {
        if person.fits_each(details) { fitting.add(book.staff.rows[at][column]) }
      }

      expect details.size == 1 and (wording, fitting) == (wording, Set.of(meaning.values))
    }
  }

  // A wording that's added to the exercise needs a meaning here.
  listed = meanings.flat_map(meaning => copy meaning.wordings)
  for wording in book.phrases.columns[column].terms.flat_map(term => copy term.wordings) {
    expect listed.has(wording.text.replace("#", "33"))
  }
}
