// Reading a batch's approved features for the sheet.
import json { Json }
import sql { Row }
import ./batches { Batch }
import ./chemistry { Heavy, Ion }
import ./feature_store { adduct_rows, feature_rows, isotope_rows, monoisotopic_rows, peak_rows }

pub data IsotopePeak is Json { mz: Int, neutrons: Int, of: Int? = none, heavy: Heavy = Map() }

pub data AdductPeak is Json { number: Int, mz: Int, ion: Ion }

// Both lists are in order of m/z, and then of the peaks' numbers.
pub data Approved is Row {
  id: Int,
  name: Text,
  revision: Int,
  neutral_mass: Int?,
  monoisotopic_peak: Int,
  monoisotopic_mz: Int,
  isotopes: json.AsText<List<IsotopePeak>>,
  adducts: json.AsText<List<AdductPeak>>,
}

// This is one statement, so a feature's status and its assignments are from the same moment.
pub fn select_approved(batch: Batch) -> sql.Statement<Approved> {
  """
    select feature.id, feature.name, feature.revision, feature.neutral_mass,
      base.number as monoisotopic_peak, base.mz as monoisotopic_mz,
      (select coalesce(json_agg(labelled order by mz, number), '[]') from (
        select peak.number, peak.mz, isotope.neutrons, isotope.of_peak as "of", isotope.heavy
        from {isotope_rows()} isotope join {peak_rows()} peak
          on peak.feature_id = isotope.feature_id and peak.number = isotope.peak
        where isotope.feature_id = feature.id) labelled) as isotopes,
      (select coalesce(json_agg(labelled order by mz, number), '[]') from (
        select peak.number, peak.mz, ion
        from {adduct_rows()} adduct join {peak_rows()} peak
          on peak.feature_id = adduct.feature_id and peak.number = adduct.peak
        cross join lateral (
          select adduct.adduct, adduct.charge, adduct.molecules, adduct.water_losses) ion
        where adduct.feature_id = feature.id) labelled) as adducts
    from {feature_rows()} feature
    join {monoisotopic_rows()} monoisotopic on monoisotopic.feature_id = feature.id
    join {peak_rows()} base on base.feature_id = feature.id and base.number = monoisotopic.peak
    where feature.batch_id = {batch.id} and feature.status = 'approved'
    order by feature.id
    """
}
