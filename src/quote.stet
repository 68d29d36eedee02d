// What a sail costs, with the work that it needs.
import format
import json { Json }
import sql { Row }
import ./sail { CornerFitting, EdgeFitting, Price }
import ./shape { Corner, Edge, Length }

pub type Work = cut(CutWork) | corner_fitting(CornerWork) | edge_fitting(EdgeWork)
pub Work is Json { tag = :member("work") }

pub data CutWork { edge: Edge, length_mm: Length }
pub data CornerWork { corner: Corner, fitting: CornerFitting }
pub data EdgeWork { edge: Edge, fitting: EdgeFitting, length_mm: Length }

// The loft's price list. A cut has a fixed charge as well as one by length, and includes its hem.
pub data Rates is Json, Row {
  cut_cents: Price,
  cut_cents_per_metre: Price,
  ring_cents: Price,
  webbing_loop_cents: Price,
  headboard_cents: Price,
  plain_cents_per_metre: Price,
  bolt_rope_cents_per_metre: Price,
  slides_cents_per_metre: Price,
  hanks_cents_per_metre: Price,
  furling_tape_cents_per_metre: Price,
}

fn Rates.cost_of(self, work: Work) -> Int {
  match work {
    :cut(cut) => @cut_cents + by_length(@cut_cents_per_metre, cut.length_mm)
    :corner_fitting(job) => @each(job.fitting)
    :edge_fitting(job) => by_length(@per_metre(job.fitting), job.length_mm)
  }
}

fn Rates.each(self, fitting: CornerFitting) -> Price {
  match fitting {
    :ring => @ring_cents
    :webbing_loop => @webbing_loop_cents
    :headboard => @headboard_cents
  }
}

fn Rates.per_metre(self, fitting: EdgeFitting) -> Price {
  match fitting {
    :plain => @plain_cents_per_metre
    :bolt_rope => @bolt_rope_cents_per_metre
    :slides => @slides_cents_per_metre
    :hanks => @hanks_cents_per_metre
    :furling_tape => @furling_tape_cents_per_metre
  }
}

// Each line is rounded to the nearest cent by itself, so the lines add up to the total exactly.
fn by_length(cents_per_metre: Price, length_mm: Length) -> Int {
  (cents_per_metre * length_mm + 500) / 1000
}

pub data Alteration is Json { work: format.Flat<Work>, cost_cents: Int }

pub type Quote {
  pub readonly price_cents: Price,
  pub readonly alterations: List<Alteration>,
  pub readonly total_cents: Int,
}
  claim @total_cents == @price_cents + @alterations.sum(line => line.cost_cents)

pub Quote is Json

pub fn Quote.new(price_cents: Price, needed: [Work], rates: Rates) -> Quote {
  claim result.price_cents == price_cents
  claim result.alterations.map(line => line.work.value) == needed

  // No line takes anything off what the sail's owner asked for it.
  claim every line in result.alterations { line.cost_cents >= 0 }

  alterations = needed.map(work => {
    Alteration { work: format.Flat(work), cost_cents: rates.cost_of(work) }
  })

  total_cents = price_cents + alterations.sum(line => line.cost_cents)
  Quote { price_cents, alterations, total_cents }
}
