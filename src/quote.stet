// What a sail costs, with the work that it needs.
import format
import json { Json }
import sql { Row }
import ./sail { CornerFitting, EdgeFitting, Price }
import ./shape { Corner, Edge, Length }

pub type Work = cut(CutWork) | corner_fitting(CornerWork) | edge_fitting(EdgeWork)
pub Work is Json { tag = :member("work") }

pub data CutWork { edge: Edge, length_mm: Length }
pub data CornerWork { corner: Corner, fitting: CornerFitting }
pub data EdgeWork { edge: Edge, fitting: EdgeFitting, length_mm: Length }

// The loft's price list. A cut has a fixed charge as well as one by length, and includes its hem.
pub data Rates is Json, Row {
  cut_cents: Price,
  cut_cents_per_metre: Price,
  ring_cents: Price,
  webbing_loop_cents: Price,
  headboard_cents: Price,
  plain_cents_per_metre: Price,
  bolt_rope_cents_per_metre: Price,
  slides_cents_per_metre: Price,
  hanks_cents_per_metre: Price,
  furling_tape_cents_per_metre: Price,
}

fn Rates.cost_of(self, work: Work) -> Int {
  claim is_cost_of(result, work, self)

  match work {
    :cut(cut) => @cut_cents + by_length(@cut_cents_per_metre, cut.length_mm)
    :corner_fitting(job) => @each(job.fitting)
    :edge_fitting(job) => by_length(@per_metre(job.fitting), job.length_mm)
  }
}

fn Rates.each(self, fitting: CornerFitting) -> Price {
  match fitting {
    :ring => @ring_cents
    :webbing_loop => @webbing_loop_cents
    :headboard => @headboard_cents
  }
}

fn Rates.per_metre(self, fitting: EdgeFitting) -> Price {
  match fitting {
    :plain => @plain_cents_per_metre
    :bolt_rope => @bolt_rope_cents_per_metre
    :slides => @slides_cents_per_metre
    :hanks => @hanks_cents_per_metre
    :furling_tape => @furling_tape_cents_per_metre
  }
}

// Each line is rounded to the nearest cent by itself, so the lines add up to the total exactly.
fn by_length(cents_per_metre: Price, length_mm: Length) -> Int {
  (cents_per_metre * length_mm + 500) / 1000
}

pub data Alteration is Json { work: format.Flat<Work>, cost_cents: Int }

pub type Quote {
  pub readonly price_cents: Price,
  pub readonly alterations: List<Alteration>,
  pub readonly total_cents: Int,
}
  claim @total_cents == @price_cents + @alterations.sum(line => line.cost_cents)

pub Quote is Json

pub fn Quote.new(price_cents: Price, needed: [Work], rates: Rates) -> Quote {
  claim result.price_cents == price_cents
  claim result.alterations.map(line => line.work.value) == needed
  claim is_at_rates(result, rates)

  // No line takes anything off what the sail's owner asked for it.
  claim every line in result.alterations { line.cost_cents >= 0 }

  alterations = needed.map(work => {
    Alteration { work: format.Flat(work), cost_cents: rates.cost_of(work) }
  })

  total_cents = price_cents + alterations.sum(line => line.cost_cents)
  Quote { price_cents, alterations, total_cents }
}

pub spec fn is_at_rates(quote: Quote, rates: Rates) -> Bool {
  every line in quote.alterations { is_cost_of(line.cost_cents, line.work.value, rates) }
}

// The price list as a customer would read it. It calls none of the code that it judges.
spec fn is_cost_of(cents: Int, work: Work, rates: Rates) -> Bool {
  match work {
    :cut(job) => is_nearest_cent(cents - rates.cut_cents, rates.cut_cents_per_metre, job.length_mm)
    :corner_fitting(job) => cents == match job.fitting {
      :ring => rates.ring_cents
      :webbing_loop => rates.webbing_loop_cents
      :headboard => rates.headboard_cents
    }
    :edge_fitting(job) => {
      rate = match job.fitting {
        :plain => rates.plain_cents_per_metre
        :bolt_rope => rates.bolt_rope_cents_per_metre
        :slides => rates.slides_cents_per_metre
        :hanks => rates.hanks_cents_per_metre
        :furling_tape => rates.furling_tape_cents_per_metre
      }

      is_nearest_cent(cents, rate, job.length_mm)
    }
  }
}

// Exactly half a cent goes up.
spec fn is_nearest_cent(cents: Int, cents_per_metre: Int, length_mm: Int) -> Bool {
  -500 < 1000 * cents - cents_per_metre * length_mm <= 500
}
