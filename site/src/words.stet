// What the page calls things.
import ../../src/roles { Role }

pub table role_title(role: Role) -> Str {
  :miner    => "Miner"
  :engineer => "Ventilation engineer"
  :officer  => "Safety officer"
  :admin    => "Admin"
}
