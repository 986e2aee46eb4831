// The list of the mine's work areas.
import ../../src/areas
import ./layout { Shell }

view AreasScreen() at "/areas" in Shell {
  live listed = await Server.areas.list()

  <title>"Work areas"</title>
  <h1>"Work areas"</h1>
  <form
    class="row"
    on.submit={
      _ = await Server.areas.add(form)
      form.reset()
    }
  >
    <div>
      <input
        name="name"
        aria-label="New work area"
        placeholder="Such as 1040 Level North"
        required
      />
    </div>
    <button class="primary">"Add"</button>
  </form>
  <ul class="list">
    for area in @listed { <li>{area.name}</li> }
  </ul>
}
