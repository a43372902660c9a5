// The forms that add a nest and edit its details.
import editing { Draft }
import router
import ../../src/fieldwork
import ../../src/log { NestDetails }
import ./parts { Field, FormButtons, Modal }

pub view NewNestDialog(areas: List<Text>, on.close) {
  var draft = Draft<NestDetails>.blank()

  <Modal title="Add a nest" on.close={on.close()}>
    <form
      edits={edit @draft}
      key={1}
      on.submit={
        id = await Server.fieldwork.add_nest(form)
        router.push("/nests/{id}")
      }
    >
      <NestFields nest={edit @draft}/>
      <datalist id="areas">
        for area in areas { <option value={area}></option> }
      </datalist>
      <FormButtons submit="Add nest" on.cancel={on.close()}/>
    </form>
  </Modal>
}

pub view NestEditor(id: Str, nest: NestDetails, on.close) {
  var draft = Draft.of(nest)

  <Modal title="Edit nest {nest.code}" on.close={on.close()}>
    <form
      edits={edit @draft}
      key={id}
      on.submit={
        await Server.fieldwork.edit_nest(id, form)
        on.close()
      }
    >
      <NestFields nest={edit @draft}/>
      <FormButtons submit="Save" on.cancel={on.close()}/>
    </form>
  </Modal>
}

view NestFields(edit nest: Draft<NestDetails>) {
  <Field label="Code" value={edit @nest.code} placeholder="As on its marker, such as A12" required/>
  <Field label="Area" value={edit @nest.area} list="areas" autocomplete="off" required/>
  <Field label="The pair's names (optional)" value={edit @nest.pair}/>
}
