expect stems_used_in("\"Look!\" said <hero>.") == ["eye", "to see", "mouth", "to talk"]

test takes {
  "It trampled the sandcastle", "leg"              => true
  "It trampled the sandcastle", "to walk"          => true
  "It trampled the sandcastle", "to trample"       => true
  "It trampled the sandcastle", "tail"             => false
  "It tugged and tugged", "to tug"                 => true
  "It tried a comb", "to try"                      => true
  "It was saving a mango", "to save"               => true
  "It built a cart", "to build"                    => true
  "It built a cart", "to build a dam"              => false
  "It flapped its big flippers", "to flap its fin" => true
  "It bought a seed", "to see"                     => false
}
