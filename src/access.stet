// Who is calling, and what they may ask for.
import net
import server/auth_throttle
import server/config
import ./protocol { Request }

pub type Role = board | mailer

pub fn role_for(request: Request) -> Role {
  match request {
    :post(_)
      | :close(_)
      | :set_pay(_)
      | :merge_vacancies(_)
      | :merge_employers(_)
      | :subscribe(_)
      | :unsubscribe(_)
      | :save_search(_)
      | :remove_search(_)
      | :profile(_)
      | :history(_) => :board
    :next | :retry(_) | :confirm(_) => :mailer
  }
}

// Reads TOKENS, in which each token's name is its role.
pub fn read_tokens() -> config.Tokens {
  tokens = config.tokens_from_env("TOKENS")
  if tokens.names().any(name => Role.from_name(name) is none) {
    fail config.exit_error(2, "each name in TOKENS must be board or mailer")
  }

  tokens
}

pub fn sign_in(socket: net.Conn, token: Str, tokens: config.Tokens) -> auth_throttle.Outcome<Role> {
  match auth_throttle.verify_token_text(socket, token, tokens) {
    :valid(name) => :valid(Role.from_name(name) else panic("read_tokens checked the names"))
    :invalid => :invalid
    :try_later => :try_later
  }
}
