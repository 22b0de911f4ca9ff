// Gets the library's answers, and puts them in a few words, for the example tests to compare.
import ./audit_report { AuditReport }
import ./audit_text
import ./audits
import ./checks { Check }
import ./judgement_text
import ./observatory { Observatory }
import ./permits { Application }
import ./refits
import ./remedies { Remedy }
import ./report { Report }

pub fn report_on(observatory: Observatory, application: Application) -> Report {
  Report.new(application.device.name, permits.judge(observatory, application))
}

pub fn report_with_refits(observatory: Observatory, application: Application) -> Report {
  Report.of_advice(application.device.name, refits.make_room(observatory, application))
}

pub fn audit_of(observatory: Observatory) -> AuditReport {
  AuditReport.new(audits.audit(observatory))
}

pub fn audit_text_of(observatory: Observatory) -> Text { audit_text.write(audit_of(observatory)) }

pub fn named(pair: Check) -> Text { "{pair.band.name} at {pair.dish.name}: {pair.outcome}" }

// Each condition's site and enclosure.
pub fn offered(conditions: [Remedy]) -> List<Text> {
  conditions.map(each => "{each.site?.name else "here"}, {each.enclosure?.name else "as is"}")
}

// The conditions at the end of a permit's text.
pub fn condition_lines(judged: Report) -> List<Text> {
  text = judgement_text.write(judged)
  (_, some(listed)) = text.cut_text("these conditions:\n") else panic("there are some")
  listed.lines().map(line => "{line.trim()}")
}
