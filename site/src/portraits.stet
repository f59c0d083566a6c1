// What each sample plant is like, for the picture and for the reader. No rule depends on this.
import ./rules/plants { Plant }

pub type Growth = small_leaves | broad_leaves | fronds | blades

// `bloom` is the color of its flowers or its fruit.
pub data Look { growth: Growth, leaf: Literal, bloom: Literal? }

fn look(growth: Growth, leaf: Literal, bloom: Literal?) -> Look { Look { growth, leaf, bloom } }

pub table look_of(plant: Plant) -> Look {
  :bitter_orange => look(:small_leaves, "#2f7040", "#f58a1f")
  :lemon         => look(:small_leaves, "#438a3f", "#f9df3c")
  :pomegranate   => look(:small_leaves, "#5f9440", "#cf2f35")
  :fig           => look(:broad_leaves, "#4f9148", "#5d3266")
  :olive         => look(:small_leaves, "#84987a", "#3b3145")
  :loquat        => look(:broad_leaves, "#356b45", "#f5b23f")
  :banana        => look(:fronds, "#63ad45", none)
  :jasmine       => look(:small_leaves, "#3f8551", "#ffffff")
  :star_jasmine  => look(:small_leaves, "#2b6644", "#fff6d8")
  :bougainvillea => look(:small_leaves, "#c22a82", "#f58fc6")
  :grapevine     => look(:broad_leaves, "#76a844", "#52306e")
  :rose          => look(:broad_leaves, "#4a7f4c", "#f48fb1")
  :night_jasmine => look(:broad_leaves, "#4d9455", "#eef7c4")
  :myrtle        => look(:small_leaves, "#2e6239", "#fffdf2")
  :verbena       => look(:blades, "#86b84e", none)
  :rosemary      => look(:blades, "#4f7862", "#a9bdf2")
  :lavender      => look(:blades, "#8aa394", "#8561cf")
  :lady_palm     => look(:blades, "#2d7a4b", none)
  :acanthus      => look(:fronds, "#2c6b45", "#e3d3ec")
  :mint          => look(:broad_leaves, "#4fb35c", none)
  :geranium      => look(:broad_leaves, "#6ba559", "#f0a1c8")
  :aloe          => look(:blades, "#6fae8e", none)
  :aspidistra    => look(:fronds, "#27603c", none)
  :clivia        => look(:fronds, "#2f7043", "#f5701f")
  :fern          => look(:blades, "#58a648", none)
}

pub table botanical_name(plant: Plant) -> Str {
  :bitter_orange => "Citrus × aurantium"
  :lemon         => "Citrus × limon"
  :pomegranate   => "Punica granatum"
  :fig           => "Ficus carica"
  :olive         => "Olea europaea"
  :loquat        => "Eriobotrya japonica"
  :banana        => "Musa basjoo"
  :jasmine       => "Jasminum officinale"
  :star_jasmine  => "Trachelospermum jasminoides"
  :bougainvillea => "Bougainvillea glabra"
  :grapevine     => "Vitis vinifera"
  :rose          => "Rosa × damascena"
  :night_jasmine => "Cestrum nocturnum"
  :myrtle        => "Myrtus communis"
  :verbena       => "Aloysia citrodora"
  :rosemary      => "Salvia rosmarinus"
  :lavender      => "Lavandula dentata"
  :lady_palm     => "Rhapis excelsa"
  :acanthus      => "Acanthus mollis"
  :mint          => "Mentha spicata"
  :geranium      => "Pelargonium graveolens"
  :aloe          => "Aloe vera"
  :aspidistra    => "Aspidistra elatior"
  :clivia        => "Clivia miniata"
  :fern          => "Nephrolepis cordifolia"
}

pub table remark(plant: Plant) -> Str {
  :bitter_orange => "It's the classic tree of a riad, and its blossom makes orange flower water."
  :lemon         => "It stays green all year, and often has flowers and fruit at once."
  :pomegranate   => "It's bare in winter, so it only asks for sun in summer."
  :fig           => "Its big leaves give deep shade in summer, and fall in winter."
  :olive         => "It's silver all year, and drinks less than any other tree here."
  :loquat        => "It's an evergreen that makes do with little winter sun."
  :banana        => "It's grown for its huge leaves, which walls shelter from the wind."
  :jasmine       => "It covers a trellis with white flowers all summer."
  :star_jasmine  => "It keeps a wall green all year, even in half shade."
  :bougainvillea => "It turns a hot wall magenta for months."
  :grapevine     => "It leafs out for the heat, and is bare in winter."
  :rose          => "It's the rose of rosewater, and flowers in spring."
  :night_jasmine => "It's mesk el-lil, the musk of the night. Its berries are poisonous."
  :myrtle        => "It's the clipped evergreen of Andalusian gardens."
  :verbena       => "It's louiza, whose leaves make the evening's tea."
  :rosemary      => "It thrives on heat and neglect, and is good in the kitchen."
  :lavender      => "It flowers for most of the year in a hot, dry place."
  :lady_palm     => "It's a slow, neat palm that stays dark green out of the sun."
  :acanthus      => "It has glossy leaves all winter, and tall flowers in spring."
  :mint          => "It's the mint for tea, and a pot stops it from spreading."
  :geranium      => "Its leaves smell of roses when they're brushed."
  :aloe          => "It stores its own water, and forgives a holiday."
  :aspidistra    => "It lives for decades where almost nothing else will."
  :clivia        => "It has orange flowers in late winter. It's poisonous if it's eaten."
  :fern          => "Its soft fronds make a dim place feel cool."
}
