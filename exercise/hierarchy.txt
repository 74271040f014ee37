// The phrases that the editor recognizes, and the broader ones that it offers.
//
// [NAME] begins the phrases for one column of the roster. Below it, a line is one of these:
//
//   VALUE: WORDINGS       a value that the roster has in that column
//   WORDINGS              a broader phrase for all the values indented below it
//   LOW..HIGH: WORDINGS   in a column of numbers, a range, whose ends may be left out.
//                         It's broader than any range inside it.
//
// | separates wordings that fit different places in a sentence, and a wording is replaced by the
// broader one in the same position. / adds synonyms, which are recognized but never offered.
// In a wording, # stands for a number in the line's range, as in 42, twelve or "more than ten".
// Hyphens and case are ignored, except that a word in capitals, like IT, has to be in capitals.

[department]
corporate | on the corporate side
  back-office | in the back office
    Finance: Finance | in Finance / in the finance department
    Legal: Legal | in Legal / in the legal department
    Human Resources: Human Resources / HR | in Human Resources / in HR
    IT: IT | in IT / in the IT department
  commercial | on the commercial side
    Sales: Sales | in Sales / in the sales department
    Marketing: Marketing | in Marketing / in the marketing department
operations | in operations
  food-making | on the food-making side
    Production: Production | in Production / in the production department
    Quality: Quality / quality control | in Quality / in quality control
  logistics | in logistics
    Shipping: Shipping | in Shipping / in the shipping department
    Warehouse: Warehouse | in the warehouse

[role]
employee / staff member
  office worker
    accountant: accountant / bookkeeper
    analyst: analyst
    clerk: clerk
    lawyer: lawyer / attorney
  lab worker
    technician: technician / lab technician
    chemist: chemist
  hourly worker
    operator: operator / machine operator
    driver: driver / truck driver
  member of management
    supervisor: supervisor
    manager: manager

[site]
company-site | at a company site
  Downtown: Downtown / head office / headquarters | at the head office / at headquarters
  factory | at one of the factories
    Riverside: Riverside | at Riverside / at the Riverside plant
    Hillcrest: Hillcrest | at Hillcrest / at the Hillcrest plant

[gender]
person | they | their | them | unnamed
  woman: woman | she | her / hers | herself | female
  man: man | he | his | him / himself | male

[age]
16..99: #-year-old | # years old / aged # / age # / # years of age | , #,
20..29: twentysomething / twenty-something | in their twenties / in her twenties / in his twenties / twenties / 20s | , in their twenties,
30..39: thirtysomething / thirty-something | in their thirties / in her thirties / in his thirties / thirties / 30s | , in their thirties,
40..49: fortysomething / forty-something | in their forties / in her forties / in his forties / forties / 40s | , in their forties,
50..59: fiftysomething / fifty-something | in their fifties / in her fifties / in his fifties / fifties / 50s | , in their fifties,
60..69: sixtysomething / sixty-something | in their sixties / in her sixties / in his sixties / sixties / 60s | , in their sixties,
40..59: middle-aged | in middle age | , in middle age,
..39: young | not yet forty | , not yet forty,
40..: forty-plus | forty or older | , forty or older,

[years of service]
0..60: for # years / for # year | # years of service / # year of service / # years at the company / # years with the company | #-year veteran | joined # years ago / hired # years ago
..4: for under five years | under five years of service | recent hire | joined recently
5..9: for five to nine years | five to nine years of service | five-to-nine-year veteran | joined five to nine years ago
10..19: for ten to nineteen years | ten to nineteen years of service | ten-to-nineteen-year veteran | joined ten to nineteen years ago
20..: for two decades or more | two decades or more of service | old hand | joined at least two decades ago
..9: for less than a decade | less than a decade of service | newer hire | joined in the past decade
10..: for a decade or more | a decade or more of service | long-serving employee | joined at least a decade ago
