// The brand's directory.
import ../../src/brand
import ../../src/factories
import ./brand_form { BrandForm }
import ./layout { Field, Shell }

view BusinessesScreen() at "/businesses" in Shell {
  live brand_name = await Server.brand.name()
  live names = await Server.factories.list()

  <title>"Businesses"</title>
  <main class="flow">
    <h1>"Businesses"</h1>
    <BrandForm name={@brand_name}/>
    <ul class="list">
      for i, name in @names key i { <li>{name}</li> }
    </ul>
    <form
      on.submit={
        await Server.factories.add(form)
        form.reset()
      }
    >
      <Field label="Factory's name" name="name" required autocomplete="off"/>
      <Field label="Contact's email" name="address" type="email" required autocomplete="off"/>
      <button class="primary">"Add factory"</button>
    </form>
  </main>
}
