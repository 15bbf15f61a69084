import cli
import ./crossing { cross }
import ./crowd { without }
import ./inquiry { Verdict }

// Finds the one person without whom a footbridge wouldn't have wobbled.
data Options {
  seed: Int = 1,  // choose the crowds
}

Options is cli.Cli

fn report(verdict: Verdict) -> Text {
  with_him = cross(verdict.crowd)
  without_him = cross(without(verdict.crowd, verdict.culprit))
  """
    Crowd {verdict.crowd_number + 1}: it was passenger {verdict.culprit + 1}.
    With him: {(with_him.worst_sway * 1000.0).to_fixed(0)} mm, {with_him.most_in_step} in step, {with_him.arrived()} arrived.
    Without him: {(without_him.worst_sway * 1000.0).to_fixed(0)} mm, {without_him.most_in_step} in step, {without_him.arrived()} arrived.
    """
}

fn main() -> u8 {
  options = cli.read<Options>("passenger") catch e { return cli.report(e) }
  Console.print(report(inquiry.investigate(options.seed)))
  0
}
