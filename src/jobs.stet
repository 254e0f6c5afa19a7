// What's known about which postings are for the same job.
import server/store
import ./groups { Groups }
import ./postings { Vacancy }

pub type Jobs { pub readonly vacancies: Groups<Vacancy> = Groups() }

pub Jobs is store.Tables

pub fn Jobs.new() -> Jobs { Jobs {} }

pub fn Jobs.merge_vacancies(edit self, a: Vacancy, b: Vacancy) {
  if @vacancies.size_of(a) < @vacancies.size_of(b) {
    @vacancies.move(a, b)
  } else {
    @vacancies.move(b, a)
  }
}
