// A linen mat with its name stitched at the top.
import icons { Icon }
import ../rules/places { Mat }

pub view Cloth(mat: Mat, children: view(), ...section) {
  <section id="mat-{mat.name}" class="cloth" aria-label="{mat.label} mat" ...>
    <h2>
      match mat {
        :sun => <Icon name={icons.sun}/>
        :moon => <Icon name={icons.moon}/>
        :star => <Icon name={icons.star}/>
      }
      {mat.label}
    </h2>
    children()
  </section>
}
