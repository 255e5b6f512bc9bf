# Annotation Review Service

An HTTP service in which curators review the adduct and isotope assignments of metabolomics features. It keeps its data in Postgres.
