// The words that made-up people are made from. Adding, removing or moving one changes the rows that
// every seed gives.

pub const first_names: List<Text> = words("""
  Ada Aisha Alice Amara Anders Anika Arjun Beatriz Bruno Camille Carlos Chen Chloe Daniel Dara Diego
  Elena Emeka Emma Farah Felix Freya Grace Hana Hassan Henry Imani Ines Ivan Jamal James Julia Kai
  Kenji Kofi Lars Leila Liam Lucia Malik Maria Mateo Maya Mei Nadia Nina Noah Olga Omar Oscar Pablo
  Priya Rafael Rosa Ruth Sam Sofia Tariq Theo Uma Victor Wei Yuki Zoe
  """)

pub const last_names: List<Text> = words("""
  Abbott Adeyemi Ahmed Alvarez Andersen Baker Banerjee Becker Bianchi Brown Campbell Castillo Chang
  Cohen Costa Diallo Dubois Evans Fernandez Fischer Garcia Gupta Haddad Hansen Hughes Ivanov Jackson
  Jensen Kaplan Khan Kim Kowalski Larsen Lee Lopez Martin Mensah Moreau Murphy Nakamura Nguyen Novak
  Okafor Olsen Park Patel Petrov Quinn Reyes Rossi Santos Sato Schmidt Silva Singh Smith Tanaka
  Taylor Torres Usman Walker Wang Yilmaz Zhang
  """)

pub const lower_first_names: List<Text> = first_names.map(name => name.lower_ascii())
pub const lower_last_names: List<Text> = last_names.map(name => name.lower_ascii())

// RFC 2606 reserves these, so a test that sends mail can't reach a real person.
pub const mail_domains: List<Text> = ["example.com", "example.net", "example.org"]

fn words(text: Str) -> List<Text> { text.words().map(word => copy word) }
