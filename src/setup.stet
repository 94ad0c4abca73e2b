// Reads the relay's options, its reference sample and its tokens.
import cli
import net
import settings
import server/config
import ./analyzer { BatchSize }
import ./reference { Reference }
import ./sample { Word }

pub type Interval = Duration where it >= 1s, "must be at least 1s"

pub data Options is cli.Cli {
  listen: net.Address,               // where analyzers and operators connect
  reference: cli.File,               // a JSON file that describes the reference sample
  data: cli.File?,                   // a folder where the relay saves its work
  batch: BatchSize = 5,              // the most answers between two checks
  recheck: Interval = 5m,            // how long after one check the next is due
  analysis_timeout: Interval = 10m,  // how long an analyzer may take over one job
}

pub data Setup {
  options: Options,
  reference: Reference,
  analyzer_tokens: config.Tokens,
  operator_tokens: config.Tokens,
}

pub fn read_setup() -> Setup {
  options = cli.read<Options>("relay")
  reference = settings.json_file<Reference>(options.reference.path())
  analyzer_tokens = read_tokens("ANALYZER_TOKENS")
  operator_tokens = if settings.has("OPERATOR_TOKENS") {
    read_tokens("OPERATOR_TOKENS")
  } else {
    config.empty_tokens()
  }

  if operator_tokens.overlaps(analyzer_tokens) {
    fail cli.invalid("relay", "no token may be in both ANALYZER_TOKENS and OPERATOR_TOKENS")
  }

  Setup { options, reference, analyzer_tokens, operator_tokens }
}

fn read_tokens(setting: Literal) -> config.Tokens {
  tokens = config.tokens_from_env(setting)
  if tokens.names().any(name => Word.of(name) is none) {
    fail cli.invalid("relay", "each name in {setting} has to be one word, like a label")
  }

  tokens
}
