// The two hundred attributes that a catalogue recognises. Text and numbers have a type each, so
// asking for the wrong kind of value doesn't compile.
//
// The order of the cases is part of the format, since it gives each attribute its bit. Moving,
// adding or removing one would change the meaning of records that are already saved.

internal const attribute_count = 200

// The text attributes have the bits below this one, and the numbers have the rest.
internal const first_number_bit = 120

// An attribute's position in a record's bitmap.
internal type Bit = Int where 0 <= it < attribute_count

internal fn TextAttribute.bit(self) -> Bit { Int(self) }

internal fn NumberAttribute.bit(self) -> Bit { first_number_bit + Int(self) }

pub type TextAttribute =
  // The sheet
  | catalogue_number
  | barcode
  | accession_number
  | institution
  | collection
  | cabinet
  | folder
  | preparation
  | sheet_condition
  | pest_treatment
  | mounted_by
  | donor
  | loan_status
  | borrower
  | image_url
  | label_text
  // The gathering
  | collector
  | other_collectors
  | collector_number
  | expedition
  | permit
  | collection_method
  | verbatim_date
  | field_notes
  // The name
  | scientific_name
  | division
  | class
  | order
  | family
  | subfamily
  | tribe
  | genus
  | subgenus
  | section
  | species
  | subspecies
  | variety
  | form
  | cultivar
  | hybrid_parents
  | name_author
  | basionym
  | common_name
  | type_status
  | protologue
  | determined_by
  | determination_qualifier
  | determination_notes
  // The place
  | continent
  | country
  | province
  | county
  | municipality
  | island
  | water_body
  | protected_area
  | locality
  | grid_reference
  | geodetic_datum
  | georeferenced_by
  // The habitat
  | habitat
  | vegetation
  | substrate
  | soil_type
  | bedrock
  | landform
  | light_exposure
  | drainage
  | disturbance
  | host_plant
  | associated_species
  | abundance
  // The whole plant
  | growth_form
  | life_cycle
  | phenology
  | sex
  | native_status
  | conservation_status
  | root_type
  | stem_shape
  | stem_surface
  | bark
  | sap
  | scent
  // Leaves
  | leaf_shape
  | leaf_arrangement
  | leaf_division
  | leaf_margin
  | leaf_apex
  | leaf_base
  | leaf_venation
  | leaf_texture
  | leaf_colour
  | leaf_hairs
  | stipule_shape
  | spine_type
  // Flowers
  | inflorescence_type
  | bract_shape
  | flower_colour
  | flower_symmetry
  | calyx_shape
  | corolla_shape
  | anther_colour
  | ovary_position
  | placentation
  | pollinator
  // Fruits, seeds and spores
  | fruit_type
  | fruit_shape
  | fruit_colour
  | seed_shape
  | seed_colour
  | dispersal
  | sorus_shape
  | spore_surface
  // Uses and research
  | local_uses
  | toxicity
  | dna_voucher
  | sequence_accession
  | citation
  | remarks

// A measurement's name ends with its unit, where um is micrometres and ug is micrograms.
pub type NumberAttribute =
  // The sheet
  | sheet_count
  | duplicate_count
  | packet_count
  | accession_year
  | mounting_year
  | imaging_year
  | image_count
  | loan_count
  // The gathering and the name
  | collection_year
  | collection_month
  | collection_day
  | collection_end_year
  | collection_end_month
  | collection_end_day
  | determination_year
  | publication_year
  // The place
  | latitude_microdegrees
  | longitude_microdegrees
  | position_uncertainty_m
  | elevation_m
  | elevation_max_m
  | water_depth_cm
  | slope_degrees
  | aspect_degrees
  // The habitat
  | soil_ph_tenths
  | soil_depth_cm
  | salinity_ppm
  | canopy_cover_percent
  | ground_cover_percent
  | annual_rainfall_mm
  | mean_temperature_tenths_c
  | population_size
  // The whole plant
  | plant_height_mm
  | crown_width_mm
  | trunk_diameter_mm
  | stem_diameter_um
  | stem_count
  | internode_length_mm
  | root_length_mm
  | age_years
  // Leaves
  | leaf_length_mm
  | leaf_width_mm
  | leaf_thickness_um
  | leaf_area_mm2
  | leaf_count
  | leaflet_count
  | lobe_count
  | vein_pair_count
  | petiole_length_mm
  | stipule_length_um
  | spine_length_um
  | stomata_per_mm2
  // Flowers
  | inflorescence_length_mm
  | peduncle_length_mm
  | pedicel_length_um
  | flower_count
  | flower_diameter_um
  | sepal_count
  | sepal_length_um
  | petal_count
  | petal_length_um
  | petal_width_um
  | stamen_count
  | anther_length_um
  | carpel_count
  | style_length_um
  | ovule_count
  | pollen_diameter_um
  // Fruits, seeds and spores
  | fruit_count
  | fruit_length_um
  | fruit_width_um
  | seeds_per_fruit
  | seed_length_um
  | seed_width_um
  | seed_mass_ug
  | spore_diameter_um
  // Research
  | chromosome_count
  | ploidy
  | genome_size_base_pairs
  | dry_mass_mg
